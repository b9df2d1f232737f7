// The rows that list a vat's requests.
import ../../src/board { Share }
import ./vat_views { Preference, WhoIs }
import ./yarn { kg }

// Marks the compromises in the group that the server suggests.
pub view ShareList(shares: List<Share>) {
  <ul class="list shares">
    for i, share in shares key i {
      is_marked = share.standing is :suggested and share.prefers is not none
      <li><ShareCells share={share} is_marked={is_marked}/></li>
    }
  </ul>
}

// Whoever lists the shares says which are marked, since that depends on the group that it shows.
pub view ShareCells(share: Share, is_marked: Bool) {
  <WhoIs who={share.who}/>
  <Preference prefers={share.prefers}/>
  <span class="standing">
    if is_marked {
      <span class="badge warning">"Has to compromise"</span>
    } else if share.standing is :committed {
      <span class="badge success">"Committed"</span>
    } else if share.standing is :invited {
      <span class="badge">"Invited"</span>
    }
  </span>
  <span class="number">{kg(share.kilos)}</span>
}
