// The statements of a class's body or of a top level, one at a time, for following those that can
// be.
part of scripts

// If its statement can't be followed, only what it names is in doubt.
pub data Member { statement: Statement, binds: Set<Text>, mentions: Set<Text> }

// Returns the top level's statements, each with what it calls or raises. Few files need that, so it
// isn't kept.
pub fn Script.members(self, file: Int) -> List<(Member, List<Text>)> {
  statements_in(lexer.lex(@source, file).lines).map(((statement, lines)) => {
    (member_of(statement, lines), lines.flat_map(line => names.callees_on(line)))
  })
}

fn members_in(lines: [Line]) -> List<Member> {
  statements_in(lines).map(((statement, own)) => member_of(statement, own))
}

// Returns each statement with its lines, apart from the bodies of its functions and classes.
fn statements_in(lines: [Line]) -> List<(Statement, List<Line>)> {
  block = statements.parse_block(lines, lines.map(line => line.indent).min() else return [])
  var found = List<(Statement, List<Line>)>(), start = 0
  for at, statement in block {
    end = match block.get(at + 1) {
      some(next) => lines.partition_point(line => line.tokens[0].span.start < next.span.start)
      none => lines.size
    }

    found.push((statement, without_bodies(lines[start..end])))
    start = end
  }

  found
}

fn member_of(statement: Statement, lines: [Line]) -> Member {
  Member {
    statement,
    binds: Set.of(lines.flat_map(line => names.names_bound_on(line))),
    mentions: if statement.action is :define(_) { Set() } else { names.mentions_in(lines) },
  }
}

fn without_bodies(lines: [Line]) -> List<Line> {
  var kept = List<Line>(), at = 0
  while lines.get(at) is some(line) {
    kept.push(line)
    has_body = (names.defined_name(line) else names.class_name(line)) is not none
    at = if has_body { layout.end_of_block(lines, at) } else { at + 1 }
  }

  kept
}
