// Where a planner chooses whom to invite. It starts from the suggested group.
import router
import ../../src/board { Share, Vat }
import ../../src/planning
import ../../src/shades { Shade }
import ./invitation_fields { DaysField, terms_hint }
import ./share_list { ShareCells }
import ./yarn { kg, ShadeTag }

pub view InviteForm(vat: Vat) {
  live suggested = request_ids(vat.shares.filter(share => share.standing is :suggested))

  // The ticks don't follow the suggestion, so that what's sent is what was read.
  var ticked = @suggested

  // A ticked request may have gone since, or been invited by another planner.
  live chosen = vat.shares.filter(share => can_invite(share) and is_among(share, @ticked))
  live group = request_ids(@chosen)
  live kilos = @chosen.sum(share => share.kilos)

  // The badges are drawn from this, and it's sent too, so the server is told just what was shown.
  live marked = Set.of(request_ids(@chosen.filter(share => share.prefers is not none)))

  fn tick(request_id: Str, is_ticked: Bool) {
    @ticked.retain(other => other != request_id)
    if is_ticked { @ticked.push(request_id) }
  }

  <div class="stack">
    <h2>"Choose whom to invite"</h2>
    <ul class="list shares">
      for share in vat.shares key share.who?.request_id else "" {
        who = share.who else continue
        is_ticked = @ticked.has(who.request_id)

        // Only a ticked request is in `marked`, so the other rows needn't follow its changes.
        is_marked = is_ticked and @marked.has(who.request_id)
        <li>
          <input
            type="checkbox"
            aria-label="Invite {who.label} for {who.purpose}"
            disabled={not can_invite(share)}
            checked={not can_invite(share) or is_ticked}
            on.change={tick(who.request_id, checked)}
          />
          <ShareCells share={share} is_marked={is_marked}/>
        </li>
      }
    </ul>
    <KnockOn shade={vat.shade} group={@group}/>
    if vat.batch_id is some(batch_id) {
      <InviteMore batch_id={batch_id} group={@group} marked={@marked} kilos={@kilos}/>
    } else {
      <FirstInvitation
        shade={vat.shade}
        group={@group}
        marked={@marked}
        kilos={@kilos}
        is_suggested={@group == @suggested}
        on.tick_suggested={@ticked = @suggested}
      />
    }
  </div>
}

fn can_invite(share: Share) -> Bool { share.standing is :suggested | :spare }

fn is_among(share: Share, ids: [Text]) -> Bool {
  share.who is some(who) and ids.has(who.request_id)
}

fn request_ids(shares: [Share]) -> List<Text> {
  shares.filter_map(share => copy share.who?.request_id)
}

// Warns of the other shades that can only fill a vat with some of these same requests.
view KnockOn(shade: Shade, group: List<Text>) {
  live vats = Server.board.vats()
  live rivals = (@vats else []).filter(
    vat => vat.shade.id != shade.id and vat.kilos >= vat.shade.minimum and shortfall(vat, group) > 0
  )

  if not @rivals.is_empty() {
    <div class="alert warning">
      <div class="row">
        "If they all commit here, that leaves"
        for vat in @rivals key vat.shade.id {
          <span class="knock-on">
            <ShadeTag shade={vat.shade}/><strong>" {kg(shortfall(vat, group))} short"</strong>
          </span>
        }
      </div>
    </div>
  }
}

fn shortfall(vat: Vat, without: [Text]) -> Int {
  vat.shade.minimum
    - vat.shares.filter(share => not is_among(share, without)).sum(share => share.kilos)
}

view FirstInvitation(
  shade: Shade,
  group: List<Text>,
  marked: Set<Text>,
  kilos: Int,
  is_suggested: Bool,
  on.tick_suggested,
) {
  <form
    on.submit={
      batch_id = await Server.planning.invite(shade.id, group, form, marked: marked.into_list())
      router.push("/batches/{batch_id}")
    }
  >
    <div>
      <label>
        "Terms"
        <textarea name="terms" placeholder="Price, yarn count and delivery"></textarea>
        <small>{terms_hint}</small>
      </label>
    </div>
    <DaysField/>
    if not is_suggested {
      <div class="alert warning">
        <div class="row">
          <span role="status">"This isn't the suggested group."</span>
          <button type="button" class="small" on.click={on.tick_suggested()}>
            "Tick the suggested group"
          </button>
        </div>
      </div>
    }
    <div class="row">
      <button class="primary" disabled={kilos < shade.minimum}>"Send invitations"</button>
      <span role="status">
        "{kg(kilos)} chosen"
        if kilos < shade.minimum { ", {kg(shade.minimum - kilos)} short" }
      </span>
    </div>
  </form>
}

view InviteMore(batch_id: Text, group: List<Text>, marked: Set<Text>, kilos: Int) {
  <div class="row">
    <button
      class="primary"
      disabled={group.is_empty()}
      on.click={
        await Server.planning.invite_more(batch_id, group, marked: marked.into_list())
        router.push("/batches/{batch_id}")
      }
    >
      "Invite them too"
    </button>
    <span role="status">"{kg(kilos)} more chosen"</span>
  </div>
}
