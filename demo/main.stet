// Trains on a page of Spanish, and restores its arguments, or an example if there are none.

import accents

const sample: Str = embed "spanish.txt"
const example = "¿Donde esta el nino? Esta tarde esta cantando en la habitacion."

fn main() {
  model = accents.train([sample])
  Console.print("Ambiguous words in the sample: {model.ambiguous_words().join(", ")}")

  arguments = Env.args().map(argument => "{argument}")
  typed = if arguments.is_empty() { copy example } else { arguments.join(" ") }
  restored = model.restore(typed)
  Console.print(restored.text)
  for decision in restored.decisions { Console.print("  {decision}") }
}
