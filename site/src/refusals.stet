// The refusals that the page is giving a reason for. A move's and a pin's can show together.
import ./player { Answer, Refused, Subject }

const time_shown = 4s

pub var shown = Map<Subject, Refused>()

pub fn hear(answer: Answer) {
  if answer.refused is some(refused) {
    show(answer.subject, refused)
  } else {
    _ = @shown.swap_remove(answer.subject)
  }
}

action show(subject: Subject, refused: Refused) {
  restart if running for subject

  @shown[subject] = refused
  await sleep(time_shown)
  _ = @shown.swap_remove(subject)
}

pub fn clear() { @shown.clear() }
