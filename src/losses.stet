// The pieces that measuring again has left out, and two ways to tell of them.
import ./layout { Layout }
import ./plan { Plan }

// `saved` has the positions of the saved arrangements that the piece has left.
pub data Loss { piece: Size, is_now: Bool, saved: List<Size> }

// The two plans have the same pieces and arrangements.
pub fn between(before: Plan, after: Plan) -> List<Loss> {
  positions: List<Size> = List.filled_by(after.saved.size, i => i)
  all = List.filled_by(after.pieces.size, piece => Loss {
    piece,
    is_now: has_left(piece, before.layout, after.layout),
    saved: positions.filter(i => has_left(piece, before.saved[i].layout, after.saved[i].layout)),
  })

  all.filter(loss => loss.is_now or not loss.saved.is_empty())
}

fn has_left(piece: Size, before: Layout, after: Layout) -> Bool {
  before[piece] is not none and after[piece] is none
}

fn announcement(details: Str) -> Text { "Left out for lack of room{details}. u undoes it." }

pub fn sentence(plan: Plan, losses: [Loss]) -> Text {
  var mentions = List<Text>()
  for loss in losses {
    name = plan.pieces[loss.piece].name
    if loss.is_now { mentions.push(name) }
    for title in loss.titles(plan) { mentions.push("{name} in {title}") }
  }

  announcement(": {mentions.join(", ")}")
}

// This goes over a list that has a line for each loss.
pub fn heading() -> Text { announcement("") }

pub fn Loss.line(self, plan: Plan) -> Text {
  var places = List<Text>()
  if @is_now { places.push("now") }
  if @saved.size == plan.saved.size > 1 {
    places.push("in all {@saved.size} saved arrangements")
  } else if not @saved.is_empty() {
    places.push("in {@titles(plan).join(", ")}")
  }

  "{plan.pieces[@piece].name}: {places.join(", and ")}"
}

fn Loss.titles(self, plan: Plan) -> List<Text> { @saved.map(i => "\"{plan.saved[i].name}\"") }
