// A build's contractors. The homeowner invites each by their address, and they join or decline.
import calls { Edit }
import email { Email }
import server/backend { Tx, User }
import server/http { Request }
import server/members { Member }
import ./access
import ./account
import ./build { Build }
import ./changes
import ./letters
import ./plan { Contractor, Label, Phone, Plan }
import ./rules_spec { can_be_done }
import ./state { database, State }

const max_crew = 30

pub data ContractorDetails { name: Label, trade: Label, email: Email, phone: Phone = "" }

pub data Invitation { key build_id: Text, build: Text, homeowner: Text, trade: Text }

pub fn details_of(contractor: Contractor) -> ContractorDetails {
  Contractor { name, trade, email, phone, .. } = contractor
  ContractorDetails { name, trade, email, phone }
}

// Returns the new contractor's id.
export mutation invite(
  user: User,
  edit db: State,
  edit tx: Tx,
  build_id: Text,
  details: ContractorDetails,
) -> Text {
  var build = access.own_build(db, user, build_id)
  id = tx.new_id()
  if build.plan.contractor(id) is not none { panic("a new id isn't in use") }
  forget_departed(edit build.plan)
  if build.plan.crew.size >= max_crew {
    fail calls.invalid("A build can have up to {max_crew} contractors.")
  }

  ContractorDetails { name, trade, email, phone } = details
  var contractor = Contractor { id, name, trade, email, phone }
  send_invitation(user, edit db, edit tx, build, edit contractor)
  build.plan.crew.push(contractor)
  changes.save(user, edit db, edit tx, build, "invited {name} ({trade})")
  contractor.id
}

// Someone who hasn't joined is invited again if their address has changed, or if they had declined.
export mutation update(
  user: User,
  edit db: State,
  edit tx: Tx,
  build_id: Text,
  id: Text,
  change: Edit<ContractorDetails>,
) -> ContractorDetails {
  var build = access.own_build(db, user, build_id)
  var contractor = access.contractor(build, id)
  details = change.over(details_of(contractor))
  (contractor.name, contractor.trade, contractor.phone) =
    (details.name, details.trade, details.phone)
  if details.email != contractor.email or contractor.standing is :declined {
    if contractor.standing is :joined(_) {
      fail calls.invalid("They've joined with their address, so it can't change.", field: "email")
    }

    contractor.email = details.email
    send_invitation(user, edit db, edit tx, build, edit contractor)
  }

  build.plan.put_contractor(contractor)
  changes.save(user, edit db, edit tx, build, "edited {contractor.name}'s details")
  details_of(contractor)
}

export mutation remove(user: User, edit db: State, edit tx: Tx, build_id: Text, id: Text) {
  var build = access.own_build(db, user, build_id)
  contractor = access.contractor(build, id)
  if unfinished_job(build.plan, id) is some(title) {
    fail calls.invalid("Give “{title}” to someone else first, or delete it.")
  }

  build.plan.put_contractor(Contractor { ..contractor, standing: :removed })
  forget_departed(edit build.plan)
  changes.save(user, edit db, edit tx, build, "removed {contractor.name} from the crew")
}

export mutation leave(user: User, edit db: State, edit tx: Tx, build_id: Text, id: Text) {
  var build = access.joined_build(db, user, build_id)
  contractor = access.own_place(user, build, id)
  if unfinished_job(build.plan, id) is some(title) {
    fail calls.invalid("“{title}” is still yours. Ask the homeowner to give it to someone else.")
  }

  build.plan.put_contractor(Contractor { ..contractor, standing: :removed })
  changes.save(user, edit db, edit tx, build, "left the crew")
}

fn unfinished_job(plan: Plan, contractor_id: Str) -> Text? {
  plan.jobs.first_where(job => job.contractor_id == contractor_id and not job.is_done)?.title
}

// Someone who has gone is only kept so that their name stays on the jobs that they did.
fn forget_departed(edit plan: Plan) {
  claim identical(plan.jobs, old plan.jobs)
  claim every it in plan.crew { (old plan.crew).has(it) }
  claim if can_be_done(old plan) { can_be_done(plan) }

  workers = Set.of(plan.jobs.map(job => job.contractor_id))
  plan.crew.retain(contractor => contractor.standing is not :removed or workers.has(contractor.id))
}

export query invitations(user: User, request: Request) -> List<Invitation> {
  address = address_of(database.members().get(user.id)) else return []
  database.read(request, db => {
    access.invitations_to(db, address).map(((build, contractor)) => Invitation {
      build_id: build.id,
      build: build.name,
      homeowner: account.name_of(db, build.homeowner_id),
      trade: contractor.trade,
    })
  })
}

export mutation answer(user: User, edit db: State, edit tx: Tx, build_id: Text, joins: Bool) {
  address = address_of(tx.members.get(user.id)) else fail calls.not_found()
  var (build, contractor) = access.invitation(db, address, build_id)
    else fail calls.not_found("That invitation is no longer open.")
  contractor.standing = if joins { :joined(user.id) } else { :declined }
  build.plan.put_contractor(contractor)
  changes.save(user, edit db, edit tx, build, if joins { "joined" } else { "declined to join" })
}

// A homeowner who does some of the work herself, as she does in a sample, needs no invitation.
fn send_invitation(
  user: User,
  edit db: State,
  edit tx: Tx,
  build: Build,
  edit contractor: Contractor,
) {
  twin = build.plan.crew.first_where(other => {
    other.email == contractor.email and other.id != contractor.id and other.standing is not :removed
  })

  if twin is some(other) {
    fail calls.invalid("{other.name} is already in the crew with that address.", field: "email")
  }

  is_herself = build.is_sample or address_of(tx.members.get(user.id)) == contractor.email
  contractor.standing = if is_herself { :joined(user.id) } else { :invited }
  if not is_herself { letters.invite(edit db, edit tx, build, contractor) }
}

// An account's name is the address that its owner has shown is theirs.
pub fn address_of(member: Member?) -> Email? { Email.read(try member?.name) }
