// The keyboard's way through the queue.
import widgets/shortcuts { Command }
import ./desk

pub type Shortcut = accept | repair | next | previous | undo

pub live commands = if desk.screen == :queue {
  all_commands()
} else {
  all_commands().filter(command => command.id == :undo)
}

fn all_commands() -> List<Command<Shortcut>> {
  [
    Command { id: Shortcut.accept, label: "Accept", keys: "a" },
    Command { id: Shortcut.repair, label: "Repair", keys: "r" },
    Command { id: Shortcut.next, label: "Next", keys: "j" },
    Command { id: Shortcut.previous, label: "Previous", keys: "k" },
    Command { id: Shortcut.undo, label: "Take back", keys: "mod+z" },
  ]
}

pub fn run(shortcut: Shortcut) {
  match shortcut {
    :next => desk.move_by(1)
    :previous => desk.move_by(-1)
    :undo => desk.undo_last()
    :accept | :repair => {
      case = copy (desk.shown_case else return)
      if case.day.is_settled() or not case.can_be_decided() { return }
      desk.decide(
        case,
        if shortcut == :accept { :accepted } else { :repaired(case.repair() else return) },
      )
    }
  }
}
