// Two uses of the package: an editor folds half-typed source by its indentation, and a profiler
// nests a trace that was cut off at both ends, and that lost a frame's end marker.

import token_trees { Indentation, Role, nest_by_indentation, nest_with_flat_kinds }

const source = `
  fn main() {
    for x in xs {
      print(x[0)
    }
    if xs.size > 9 {
      warn()
    save(xs]
  }
  `

// Only a line's first token has one.
data Token { char: Char, line: Int, indentation: Indentation? }

fn bracket_role(token: Token) -> Role<Char> {
  match token.char {
    '(' | '[' | '{' => :opens(token.char)
    ')' => :closes('(')
    ']' => :closes('[')
    '}' => :closes('{')
    else => :ordinary
  }
}

Token is Shown {
  fn text(self) -> Text { "the {@char} on line {@line}" }
}

// A line's leading spaces aren't tokens, so a closer after them starts the line, and a blank line
// ends no group.
fn tokens_of(text: Str) -> List<Token> {
  var tokens = List<Token>()
  for index, line in text.lines() {
    code = line.trim_start()
    var indentation: Indentation? = line.size - code.size
    for char in code.chars {
      tokens.push(Token { char, line: index + 1, indentation: indentation.take() })
    }
  }

  tokens
}

fn show_folds() {
  tree = nest_by_indentation(tokens_of(source), bracket_role, token => token.indentation)
  for group in tree.groups() {
    first = tree.tokens[group.open].line
    last = tree.tokens[group.end - 1].line
    if first < last { Console.print("fold lines {first} to {last}") }
  }

  for diagnostic in tree.diagnostics {
    Console.print(match diagnostic {
      :unclosed(open) => "{tree.tokens[open]} is never closed"
      :stray(close) => "{tree.tokens[close]} closes nothing"
      :mismatched(open, close) => "{tree.tokens[open]} doesn't match {tree.tokens[close]}"
    })
  }
}

type Marker = begin(Text) | end(Text)
data Event { ms: Int, marker: Marker }

// Each function's name is a kind of its own.
fn event_role(event: Event) -> Role<Str> {
  match event.marker {
    :begin(name) => :opens(name)
    :end(name) => :closes(name)
  }
}

Event is Shown {
  fn text(self) -> Text {
    match @marker {
      :begin(name) | :end(name) => name
    }
  }
}

fn show_trace() {
  events: List<Event> = [
    Event { ms: 2, marker: :end("load") },
    Event { ms: 3, marker: :begin("frame") },
    Event { ms: 4, marker: :begin("layout") },
    Event { ms: 9, marker: :end("layout") },
    Event { ms: 9, marker: :begin("paint") },
    Event { ms: 14, marker: :end("paint") },
    // The first frame's end marker is lost here.
    Event { ms: 19, marker: :begin("frame") },
    Event { ms: 20, marker: :begin("paint") },
    Event { ms: 26, marker: :end("paint") },
    Event { ms: 27, marker: :end("frame") },
    Event { ms: 35, marker: :begin("frame") },
    Event { ms: 36, marker: :begin("paint") },
  ]

  // A function may call itself, but a frame is over when the next one begins.
  tree = nest_with_flat_kinds(events, event_role, ["frame"])
  var depth = 0
  for step in tree.walk() {
    indent = "  ".repeat(depth)
    match step {
      :enter(group) => {
        begin = tree.tokens[group.open]
        time = if group.close() is some(at) {
          "{tree.tokens[at].ms - begin.ms} ms"
        } else {
          "no end"
        }

        Console.print("{indent}{begin}: {time}")
        depth += 1
      }
      :leaf(at) => Console.print("{indent}{tree.tokens[at]}: no beginning")
      :leave(_) => depth -= 1
    }
  }
}

fn main() {
  show_folds()
  Console.print("")
  show_trace()
}
