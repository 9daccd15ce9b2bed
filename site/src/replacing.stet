// Puts a new design in place of the open one, and asks first if that would lose work.
import browser
import json
import ./rules/design { Design }
import ./workbench

pub table Source | label: Str {
  blank          | "a blank grid"
  word           | "the word"
  file           | "the one in the file"
}

pub type Answer = save_and_replace | replace | cancel

// The design as it was when it was last typed, opened or saved as a file.
var last_safe: Design? = none
var answer: Answer? = none

// Where the new design is from, while the student is being asked about it.
pub var question: Source? = none

live has_unsaved_work = not workbench.settled.panel.ink().is_empty()
  and not workbench.is_first_design
  and workbench.settled != @last_safe

pub fn save() {
  Files.download(File([json.encode(workbench.settled)], "square-kufic.json"))
  @last_safe = workbench.settled
}

// Returns false if the student keeps the design that she has.
pub fn replace_with(design: Design, source: Source) -> Bool {
  // A file may finish being read while another question is open.
  await until @question is none
  if @has_unsaved_work {
    match await ask(source) {
      :save_and_replace => save()
      :replace => {}
      :cancel => return false
    }
  }

  workbench.change_to(design)
  if source != :blank { @last_safe = workbench.settled }
  true
}

fn ask(source: Source) -> Answer {
  @question = source
  _closing = on_exit(() => @question = none)
  await until @answer is not none
  @answer.take() else panic("there's no answer")
}

pub fn reply(chosen: Answer) { @answer = chosen }
