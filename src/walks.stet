// The routes that order a walk and read the notes.
import error
import json { Json }
import random
import server/http { Created, Reply, Request, Response, SignedIn }
import server/verbs { Verbs }
import ./access { Seat }
import ./ground { Obstacle }
import ./landmarks { Landmark }
import ./maps
import ./notes { Note, ScoutReport, Sighting }
import ./paging { Page }
import ./luck { Luck }
import ./state { database, State, Walk }
import ./surveyor
import ./travel { Leg }

pub fn add_routes(edit router: http.Router<Text>) {
  router.write("POST /valleys/:valley/walks", order)
  router.read("GET /valleys/:valley/notes", list_notes)
}

const longest_walk = 2_000

pub data NoteReply is Json {
  number: Int,
  author: Text,
  day: Int,
  at: Landmark?,
  paced: Int,
  halted_by: Obstacle?,
  sightings: List<Sighting>,
  scouts: List<ScoutReport>,
}

fn NoteReply.new(number: Int, note: Note) -> NoteReply {
  stop = note.stop
  NoteReply {
    number,
    author: note.author,
    day: note.day,
    at: stop.at,
    paced: stop.paced,
    halted_by: stop.halted_by,
    sightings: stop.sightings,
    scouts: stop.scouts,
  }
}

pub data NotesReply is Json { notes: List<NoteReply>, next: Int? = none }

type Legs = List<Leg> where it.size <= 4, "a walk has at most 4 legs"
data Order is Json { from: Text, legs: Legs }

fn order(caller: SignedIn<Text>, request: Request, valley: Str, wanted: Order) -> Response {
  from = landmarks.named(wanted.from)
  metres = wanted.legs.sum(leg => Int(leg.metres))
  error.check(metres <= longest_walk, "a walk is at most {longest_walk} m", code: "too_far")
  is_on_map = from.is_hilltop() or maps.read(caller, request, valley).find(from) is not none
  seed = Luck.seed()

  database.write(request, caller, (state, tx) => {
    seat = access.seat(state, valley, tx.user_id)
    access.check_in_season(seat.valley)
    if state.walks.has((valley, tx.user_id, seat.valley.day)) {
      fail error.conflict("you have had today's walk", code: "already_walked")
    }

    if not is_on_map {
      fail error.conflict("a walk starts at a landmark on your map", code: "not_on_map")
    }

    Created(NotesReply { notes: take_walk(edit state, seat, from, wanted.legs, seed) }).respond()
  })
}

// Walks the valley's ground, scouts from each stop, saves a note of each, and returns those notes.
fn take_walk(
  edit state: State,
  seat: Seat,
  from: Landmark,
  legs: [Leg],
  seed: u64,
) -> List<NoteReply> {
  // The surveyor is sent just where they were ordered.
  claim before surveyor.walk(_, start, route, _) { start == from and route == legs }

  // The reply has a new note for each stop, just as it was saved, and nothing else.
  claim result.size == legs.size + 1 and result[0].at == some(from)
  claim every shown in result {
    (old state).saved_note(seat.valley_id, shown.number) is none
      and state.saved_note(seat.valley_id, shown.number) is some(saved)
      and shown == NoteReply(shown.number, saved)
  }

  // The walker gains just those notes, and nobody else gains any.
  claim every number: Int {
    state.has_note(seat.valley_id, seat.member, number)
      == ((old state).has_note(seat.valley_id, seat.member, number)
        or result.any(it => it.number == number))
  }

  claim state.mapmakers.differs_only_at((old state).mapmakers, (seat.valley_id, seat.member))

  (valley, member, day) = (seat.valley_id, seat.member, seat.valley.day)
  var rng = random.new(seed), written = List<NoteReply>()
  real = state.ground(valley)
  visits = surveyor.walk(real, from, legs, edit rng)
  for done, visit in visits {
    invariant written.size == done and (done == 0 or written[0].at == some(from))
    invariant every number: Int {
      if (old state).saved_note(valley, number) is not none {
        state.saved_note(valley, number) is not none
      }
    }

    invariant every shown in written {
      (old state).saved_note(valley, shown.number) is none
        and state.saved_note(valley, shown.number) is some(saved)
        and shown == NoteReply(shown.number, saved)
    }

    invariant every id: Text, number: Int {
      state.saved_note(id, number) == (old state).saved_note(id, number)
        or (id == valley
          and (old state).saved_note(id, number) is none
          and state.saved_note(id, number)?.day == day
          and written.any(it => it.number == number))
    }

    scouted = visit.scouted(real.terrain, edit rng)
    number = state.add_note(valley, seat.mapmaker.name, day, scouted)
    written.push(NoteReply(number, Note { author: seat.mapmaker.name, day, stop: scouted.stop }))
  }

  numbers = written.map(it => it.number)
  state.walks.insert((valley, member, day), Walk { notes: numbers })
  state.add_to_notebook(valley, member, numbers)
  written
}

pub fn notes_for(state: State, valley: Str, member: Str, page: Page) -> NotesReply {
  seat = access.seat(state, valley, member)
  (numbers, next) = page.of(seat.mapmaker.notebook)
  held = access.notes_held(state, seat, numbers)
  NotesReply { notes: held.map(((number, note)) => NoteReply(number, note)), next }
}

fn list_notes(caller: SignedIn<Text>, request: Request, valley: Str, page: Page) -> NotesReply {
  database.read(request, state => notes_for(state, valley, caller.id, page))
}
