// The board: how near each shade is to a full batch, and who would have to compromise.
import server/backend { User }
import ./access
import ./matching { Candidate }
import ./roles { Role }
import ./rows { Kilos, Request }
import ./rules
import ./shades { Shade }
import ./state { State }

// One request's part in a vat. `who` is none if the user may not know.
pub data Share { who: Who?, kilos: Kilos, prefers: Shade?, standing: Standing }

// A group is only suggested until one has been invited.
pub type Standing = spare | suggested | invited | committed

pub data Who { request_id: Text, label: Text, purpose: Text, is_mine: Bool }

// These are in the board's order.
pub type Outlook =
  | gathering(committed: Int)
  | fills(compromises: Int)
  | short(kilos: Int)
  | unwanted

// `kilos` is the sum of the shares, which come favorites first and then largest first. `batch_id`
// is the batch that's gathering, if the user may see it.
pub data Vat { shade: Shade, outlook: Outlook, kilos: Int, shares: List<Share>, batch_id: Text? }

// Gives the shades that are nearest to a batch first.
export query vats(user: User, db: State) -> List<Vat> {
  offered = shades.list(user, db).filter(shade => not shade.is_retired)
  offered.map(shade => Vat(db, user, shade)).sorted_by(vat => vat.outlook.rank())
}

export query vat(user: User, db: State, shade_id: Text) -> Vat {
  Vat(db, user, Shade(shade_id, access.offered_shade(db, shade_id)))
}

pub fn Vat.new(db: State, user: User, shade: Shade) -> Vat {
  requests = access.requests_toward(db, shade.id)
  candidates = requests.map(((id, request)) => Candidate {
    id,
    kilos: request.kilos,
    is_compromise: request.favorite != shade.id,
  })

  group = matching.suggest_group(candidates, shade.minimum)
  kilos = matching.total(candidates)
  gathering = db.gathering_batch(shade.id)
  batch_id = gathering.map(((id, _)) => copy id)

  suggested = Set.of((group else []).map(member => copy member.id))
  shares = shares_of(db, user, shade.id, requests, batch_id, suggested)

  outlook: Outlook = match (gathering, group) {
    (some((_, batch)), _) => :gathering(batch.kilos)
    (none, some(members)) => :fills(members.count(member => member.is_compromise))
    (none, none) => if kilos == 0 { :unwanted } else { :short(shade.minimum - kilos) }
  }

  may_open = batch_id is some(id) and access.may_see_batch(db, user, id)
  Vat { shade, outlook, kilos, shares, batch_id: if may_open { batch_id } else { none } }
}

// A vat of the plan, which suggests all of these requests.
pub fn Vat.planned(db: State, user: User, shade_id: Str, request_ids: [Text]) -> Vat {
  shade = Shade.with_id(db, shade_id)
  requests = db.requests.get_all(request_ids)
  shares = shares_of(db, user, shade_id, requests, none, Set.of(request_ids))
  outlook: Outlook = :fills(shares.count(share => share.prefers is not none))
  Vat { shade, outlook, kilos: shares.sum(share => share.kilos), shares, batch_id: none }
}

fn shares_of(
  db: State,
  user: User,
  shade_id: Str,
  requests: [(Text, Request)],
  batch_id: Text?,
  suggested: Set<Text>,
) -> List<Share> {
  var shares = requests.map(((id, request)) => Share {
    who: who(db, user, id, request),
    kilos: request.kilos,
    prefers: preference(db, request, shade_id),
    standing: standing(db, id, request, batch_id, suggested),
  })

  shares.sort_by(share => (share.prefers is not none, -share.kilos))
  shares
}

fn standing(
  db: State,
  request_id: Str,
  request: Request,
  batch_id: Text?,
  suggested: Set<Text>,
) -> Standing {
  if request.batch_id is not none { return :committed }
  match batch_id {
    some(id) if db.invitations.has((id, request_id)) => :invited
    none if suggested.has(request_id) => :suggested
    else => :spare
  }
}

// Another label gets no id either, since that would let it follow a request from shade to shade.
pub fn who(db: State, user: User, request_id: Str, request: Request) -> Who? {
  claim if rules.owners_are_right(db) and result is not none {
    request.label_id == user.id or user.role > Role.designer.rank()
  }

  purpose = try access.open(user, request.purpose)
  profile = try access.profile(db, user, request.label_id)
  Who { request_id, label: profile.name, purpose, is_mine: access.is_own(user, request) }
}

// Returns the shade that a request would rather have, or none if this one is its favorite.
pub fn preference(db: State, request: Request, shade_id: Str) -> Shade? {
  if request.favorite == shade_id { none } else { Shade.with_id(db, request.favorite) }
}

fn Outlook.rank(self) -> (Int, Int) {
  match self {
    :gathering(_) => (0, 0)
    :fills(compromises) => (1, compromises)
    :short(kilos) => (2, kilos)
    :unwanted => (3, 0)
  }
}
