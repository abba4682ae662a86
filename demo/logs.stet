// Finds the shape that some log messages share, and then reads new messages with it.

import unify { Syntax }

type Message = blank(Int) | node(Text, List<Message>)

const messages: Syntax<Message, Int> = Syntax {
  variable_of,
  same_constructor,
  children_of,
  rebuild,
  label_of,
}

fn variable_of(term: Message) -> Int? {
  if term is :blank(number) { number } else { none }
}

fn label_of(term: Message) -> Text {
  match term {
    :blank(number) => "?{number}"
    :node(label, _) => label
  }
}

fn same_constructor(a: Message, b: Message) -> Bool { label_of(a) == label_of(b) }

fn children_of(term: Message) -> List<read Message> {
  if term is :node(_, children) { children.map(child => child) } else { [] }
}

fn rebuild(term: Message, take children: List<Message>) -> Message {
  :node(label_of(term), children)
}

fn show(term: Message) -> Text {
  if term is :node(label, children) and not children.is_empty() {
    "{label}({children.map(show).join(", ")})"
  } else {
    label_of(term)
  }
}

fn field(name: Str, value: Str) -> Message { :node(name, [:node(value, [])]) }

fn upload(user: Str, folder: Str, status: Str) -> Message {
  :node("upload", [field("user", user), field("folder", folder), field("status", status)])
}

fn main() {
  var template = upload("ann", "ann", "200"), blanks = 0
  for message in [upload("bo", "bo", "200"), upload("cy", "cy", "507")] {
    found = messages.generalise(template, message, () => {
      blanks += 1
      :blank(blanks)
    })

    template = found.template
  }

  Console.print(show(template))
  for message in [upload("di", "di", "200"), upload("eve", "ann", "200")] {
    fields = messages.match_pattern(template, message) catch e {
      Console.print("unusual: {show(e.found)} in place of {show(e.expected)} at {e.path}")
      continue
    }

    Console.print(fields.map((number, value) => "?{number} = {show(value)}").join(", "))
  }
}
