// All the state of the interface.
import ./editor { Editor }
import ./outline { Outline }
import ./plan { Plan }
import ./room { Room }

pub type Screen = arranging | help

pub data App { editor: Editor, screen: Screen = :arranging }

pub fn App.new(saved: Plan?) -> App {
  App {
    editor: Editor(saved else Plan(:centimeters, Room.without_doors(Outline.rectangle(400, 300)))),
  }
}
