// All the state of the interface, and what happens when a form is accepted.
import extra/tui
import ./comparison { Answer, Entry }
import ./drafts { DoorDraft, PieceDraft, RoomDraft, read_title, read_walker }
import ./editor { Editor }
import ./losses
import ./moving_day { MovingDay }
import ./outline { Outline }
import ./plan { Plan }
import ./room { Room }

pub type Form =
  | room(RoomDraft)
  | door(DoorDraft)
  | piece(PieceDraft)
  | walker(Text)
  | arrangement(Text)

// `pinned` is the entry that's drawn on the left, and `selected` the one on the right.
pub data Comparison { entries: Frozen<List<Entry>>, pinned: Size, selected: Size }

// `selected` is a line of the list.
pub data Moving { day: Frozen<MovingDay>, selected: Size = 0 }

pub type Screen =
  | arranging
  | help
  | form(Form)
  | comparing(Comparison)
  | moving(Moving)
  | left_out(Frozen<List<Text>>)

// What a key leaves for main to do. Each begins with saving the plan, since the last three can keep
// the user waiting.
pub type Request = save | compare | moving_day | print

// Until the user has entered a room, the editor holds a placeholder that's never shown or saved.
// `compared` has the answers of the last comparison, to speed up the next.
pub data App {
  editor: Editor,
  has_room: Bool,
  screen: Screen,
  compared: Frozen<List<Answer>> = Frozen.of([]),
  request: Request? = none,
}

pub fn App.new(saved: Plan?) -> App {
  if saved is some(plan) {
    return App { editor: Editor(plan), has_room: true, screen: :arranging }
  }

  placeholder = Plan(:centimeters, Room.without_doors(Outline.rectangle(1, 1)))
  App { editor: Editor(placeholder), has_room: false, screen: :form(:room(RoomDraft {})) }
}

pub fn App.open(edit self, take form: Form) {
  @editor.put_back()
  @screen = :form(form)
}

pub fn App.edit_selected(edit self) {
  match @editor.selected else return {
    :door(index) => @open(:door(DoorDraft.of(@editor.plan, index)))
    :piece(index) => @open(:piece(PieceDraft.of(@editor.plan, index)))
  }
}

pub fn App.ask_for(edit self, request: Request) {
  @editor.put_back()
  @request = request
}

pub fn App.compare(edit self) {
  entries = Frozen.of(comparison.entries(@editor.plan, @compared))
  @compared = Frozen.of(entries.map(entry => entry.answer()))
  @screen = :comparing(Comparison { entries, pinned: 0, selected: @editor.plan.saved.size })
}

pub fn App.open_moving_day(edit self) {
  @screen = :moving(Moving { day: Frozen.of(moving_day.check(@editor.plan)) })
}

// If this fails, nothing has changed and the form is still open.
pub fn App.accept(edit self, form: Form) {
  next: Screen = match form {
    :room(draft) => {
      (room, ceiling) = (draft.read(@editor.plan.room), draft.read_ceiling())
      if @has_room {
        @remeasure(plan => {
          plan.replace_room(room)
          plan.ceiling = ceiling
        })
      } else {
        self = App(Plan(draft.unit, room, ceiling))
        :form(:door(DoorDraft.next(@editor.plan)))
      }
    }
    :door(draft) => {
      (room, position) = (draft.read(@editor.plan), draft.position(@editor.plan))
      @editor.change(plan => plan.replace_room(room))
      @editor.select(:door(position))
      :arranging
    }
    :piece(draft) => {
      piece = draft.read(@editor.plan.unit)
      if draft.index is some(index) {
        @remeasure(plan => plan.replace_piece(index, piece))
      } else {
        @editor.add(piece)
        :arranging
      }
    }
    :arrangement(typed) => {
      @editor.save_arrangement(read_title(typed))
      @ask_for(:save)
      :arranging
    }
    :walker(typed) => {
      @editor.set_walker(read_walker(typed, @editor.plan.unit))
      :arranging
    }
  }

  @screen = next
}

// This is three rows of an 80-column terminal.
const max_notice_columns = 240

// Changes a measurement, and returns the screen that tells of each piece that had to be left out.
fn App.remeasure(edit self, apply: fn(edit Plan)) -> Screen {
  before = @editor.plan
  @editor.change(apply)
  lost = losses.between(before, @editor.plan)
  if lost.is_empty() { return :arranging }

  notice = losses.sentence(@editor.plan, lost)
  if tui.display_width(notice) > max_notice_columns {
    return :left_out(Frozen.of(lost.map(loss => loss.line(@editor.plan))))
  }

  @editor.notice = notice
  :arranging
}
