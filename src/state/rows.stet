// The saved types: each table's rows and indexes.
part of state

pub const longest_season = 100

pub type Day = Int where 1 <= it <= longest_season
pub type ValleyName = Text where 1 <= it.char_count() <= 80

// One game. `host` is a member's id.
pub data Valley {
  name: ValleyName,
  host: Text,
  invitation: Text,
  hilltops: [Point; 2],
  last_day: Day,
  day: Day = 1,
  is_over: Bool = false,
  takes_newcomers: Bool = true,
}

pub data ValleyIndexes { host: store.Index<Text> }

pub ValleyIndexes is store.Indexes<Text, Valley> {
  fn add_keys(edit self, _id: Text, valley: Valley) { @host.add(valley.host) }
}

// Someone who has handed a valley over. They may have been given it back since.
pub data FormerHost {}

// `name` is the member's, which is unique and never changes.
pub data Mapmaker { name: Text, notebook: Notebook = Notebook.empty() }

pub data MapmakerIndexes { member: store.Index<Text> }

pub MapmakerIndexes is store.Indexes<(Text, Text), Mapmaker> {
  fn add_keys(edit self, key: (Text, Text), _mapmaker: Mapmaker) { @member.add(key.1) }
}

// The numbers of the notes that were written on a walk.
pub data Walk { notes: List<Int> }

// An open offer, from one member to another, of some notes for others. It's removed once it's
// settled.
pub data Offer { from: Text, to: Text, gives: List<Int>, wants: List<Int> }

pub fn Offer.involves(self, member: Str) -> Bool { member == @from or member == @to }

// Whether the offer would get this member that note.
pub spec fn Offer.owes(self, member: Str, number: Int) -> Bool {
  (member == @to and @gives.has(number)) or (member == @from and @wants.has(number))
}

pub data OfferIndexes { parties: store.Index<(Text, Text, Text)> }

pub OfferIndexes is store.Indexes<(Text, Text), Offer> {
  fn add_keys(edit self, key: (Text, Text), offer: Offer) {
    @parties.add_unique((key.0, offer.from, offer.to))
  }
}

pub type Prize = Int where 1 <= it <= 1_000

// `party` is the secret seed of its hikers. The same ones try every trail, so luck can't separate
// two that are alike. `winner` is a member's id.
pub data Commission { destination: Landmark, prize: Prize, party: u64, winner: Text? = none }

pub data Trail {
  maker: Text,
  day: Day,
  from: Landmark,
  destination: Landmark,
  legs: List<Leg>,
  report: Report,
}

pub data TrailIndexes {
  maker_day: store.Index<(Text, Text, Int)>,
  destination: store.Index<(Text, Text)>,
}

pub TrailIndexes is store.Indexes<(Text, Int), Trail> {
  fn add_keys(edit self, key: (Text, Int), trail: Trail) {
    @maker_day.add_unique((key.0, trail.maker, trail.day))  // A mapmaker has one trail a day.
    @destination.add((key.0, trail.destination.name))
  }
}
