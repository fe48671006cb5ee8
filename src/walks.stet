// The routes that order a walk and read the notes.
import error
import json { Json }
import random
import server/http { Created, Reply, Request, Response, SignedIn }
import server/verbs { Verbs }
import ./access
import ./ground { Obstacle }
import ./landmarks { Landmark }
import ./maps
import ./notes { Note, Sighting }
import ./paging { Page }
import ./luck { Luck }
import ./state { database, Walk }
import ./surveyor
import ./travel { Leg }
import ./valleys

pub fn add_routes(edit router: http.Router<Text>) {
  router.write("POST /valleys/:valley/walks", order)
  router.read("GET /valleys/:valley/notes", list_notes)
}

const longest_walk = 2_000

data NoteReply is Json {
  number: Int,
  author: Text,
  day: Int,
  at: Landmark?,
  paced: Int,
  halted_by: Obstacle?,
  sightings: List<Sighting>,
}

fn NoteReply.new(number: Int, note: Note) -> NoteReply {
  stop = note.stop
  NoteReply {
    number,
    author: note.author,
    day: note.day,
    at: stop.at,
    paced: stop.paced,
    halted_by: stop.halted_by,
    sightings: stop.sightings,
  }
}

data NotesReply is Json { notes: List<NoteReply>, next: Int? = none }

type Legs = List<Leg> where it.size <= 4, "a walk has at most 4 legs"
data Order is Json { from: Text, legs: Legs }

fn order(caller: SignedIn<Text>, request: Request, valley: Str, wanted: Order) -> Response {
  from = landmarks.named(wanted.from)
  metres = wanted.legs.sum(leg => Int(leg.metres))
  error.check(metres <= longest_walk, "a walk is at most {longest_walk} m", code: "too_far")
  is_on_map = from.is_hilltop() or maps.read(caller, request, valley).find(from) is not none
  seed = Luck.seed()

  database.write(request, caller, (state, tx) => {
    seat = access.seat(state, valley, tx.user_id)
    valleys.check_in_season(seat.valley)
    day = seat.valley.day
    if state.walks.has((valley, tx.user_id, day)) {
      fail error.conflict("you have had today's walk", code: "already_walked")
    }

    if not is_on_map {
      fail error.conflict("a walk starts at a landmark on your map", code: "not_on_map")
    }

    var rng = random.new(seed), written = List<NoteReply>()
    for visit in surveyor.walk(state.ground(valley), from, wanted.legs, edit rng) {
      note = Note { author: seat.mapmaker.name, day, stop: visit.stop }
      written.push(NoteReply(state.add_note(valley, note), note))
    }

    numbers = written.map(it => it.number)
    state.walks.insert((valley, tx.user_id, day), Walk { notes: numbers })
    _ = state.mapmakers.update((valley, tx.user_id), mapmaker => mapmaker.notebook.add(numbers))
    Created(NotesReply { notes: written }).respond()
  })
}

fn list_notes(caller: SignedIn<Text>, request: Request, valley: Str, page: Page) -> NotesReply {
  database.read(request, state => {
    seat = access.seat(state, valley, caller.id)
    (numbers, next) = page.of(seat.mapmaker.notebook)
    NotesReply {
      notes: numbers.map(number => NoteReply(number, access.note(state, seat, number))),
      next,
    }
  })
}
