// Adding people to an audit, and removing them.
import error
import json { Json }
import server/http { Request, Response, SignedIn }
import server/members
import server/private_rows { Private }
import server/verbs { Verbs }
import /src/access
import /src/history { TeamChange }
import /src/state { database, write }
import /src/team { Role, Seat, max_team_size }
import /src/words { Name }

pub fn add_routes(edit router: http.Router<Text>) {
  router.read("GET /audits/:id/team", list)
  router.write("POST /audits/:id/team", add)
  router.write("DELETE /audits/:id/team/:member_id", remove)
}

data Member is Json { id: Text, name: Text, role: Role }
data Team is Json { members: List<Member> }

fn list(caller: SignedIn<Text>, request: Request, id: Str) -> Team {
  database.read(request, state => {
    seats = access.viewer(state, caller.id, id, :see_audit).seats(state)
    members = seats.filter_map(((member_id, seat)) => {
      if seat.is_active { Member { id: member_id, name: seat.name, role: seat.role } } else { none }
    })

    Team { members }
  })
}

data NewMember is Json { name: Name, role: Role }

fn add(caller: SignedIn<Text>, request: Request, id: Str, new: NewMember) -> Response {
  write(request, caller, (state, tx) => {
    viewer = access.viewer(state, tx.user_id, id, :manage_team)
    member = account_named(tx.members, new.name)
    if viewer.seat(state, member.id) is some(seat) {
      if seat.role != new.role {
        fail error.conflict("they can only ever be this audit's {seat.role}", code: "role_is_fixed")
      }
    } else if state.seats.count_under(id) >= max_team_size {
      fail error.conflict("an audit can have {max_team_size} people", code: "too_many")
    }

    state.seats.put((id, member.id), Private(id, Seat { name: member.name, role: new.role }))
    viewer.record(edit state, tx.now, :added_person(TeamChange {
      name: member.name,
      role: new.role,
    }))

    http.json_of(201, Member { id: member.id, name: member.name, role: new.role })
  })
}

// An earlier release let people join under an email address, which may not be their own.
fn account_named(accounts: members.Members, name: Str) -> members.Member {
  if accounts.any_by_name(name)?.unconfirmed == true {
    why = error.bad_request(
      "nothing has checked that this address is theirs, so they have to join under a name without @"
    )
    fail error.with_field(why, "name")
  }

  error.check_field("name", accounts.by_name(name), "isn't the name of an account")
}

// Removing someone who has already been removed succeeds, and changes nothing.
fn remove(caller: SignedIn<Text>, request: Request, id: Str, member_id: Str) -> Response {
  write(request, caller, (state, tx) => {
    viewer = access.viewer(state, tx.user_id, id, :manage_team)
    seat = error.found(viewer.seat(state, member_id))

    // So an audit always has a partner.
    if member_id == tx.user_id {
      fail error.conflict("only another partner can remove you", code: "own_seat")
    }

    if not seat.is_active { return http.empty(204) }

    state.seats.put((id, member_id), Private(id, Seat { ..seat, is_active: false }))
    viewer.record(edit state, tx.now, :removed_person(TeamChange {
      name: seat.name,
      role: seat.role,
    }))

    tx.withhold_stored_responses(member_id)
    tx.allow_when_full()
    http.empty(204)
  })
}
