// The tags of a template, parsed into a tree: {{column}}, {{#if}}, {{#any}}, {{#each}} and
// {{else}}.
import unicode
import ./columns { Column }
import ./conditions { Condition }

pub type Node =
  | text(Text)
  | value(Column)
  | each_row(body: List<Node>)
  | if_all(condition: Condition, then: List<Node>, otherwise: List<Node>)
  | if_any(condition: Condition, then: List<Node>, otherwise: List<Node>)

// The columns whose cells can end up in the filled text, as opposed to just choosing a branch.
pub fn value_columns(nodes: [Node]) -> List<Column> {
  claim every column: Column { result.has(column) == shows(nodes, column) }

  var columns = List<Column>()
  for node in nodes {
    match node {
      :text(_) => {}
      :value(column) => columns.push(column)
      :each_row(body) => columns.append(value_columns(body))
      :if_all(_, then, otherwise) | :if_any(_, then, otherwise) =>
        columns.append(value_columns(then) + value_columns(otherwise))
    }
  }

  columns
}

pub spec fn shows(nodes: [Node], column: Column) -> Bool {
  last = nodes.last() else return false
  shows(nodes[..nodes.size - 1], column) or match last {
    :text(_) => false
    :value(shown) => shown == column
    :each_row(body) => shows(body, column)
    :if_all(_, then, otherwise) | :if_any(_, then, otherwise) =>
      shows(then, column) or shows(otherwise, column)
  }
}

pub fn has_value(nodes: [Node]) -> Bool { not value_columns(nodes).is_empty() }

// The number of ways in which the conditions can go. It's a float since each one can double it.
pub fn count_ways(nodes: [Node]) -> F64 {
  var ways = 1.0
  for node in nodes {
    ways *= match node {
      :text(_) | :value(_) => 1.0
      :each_row(body) => count_ways(body)
      :if_all(_, then, otherwise) | :if_any(_, then, otherwise) =>
        count_ways(then) + count_ways(otherwise)
    }
  }

  ways
}

pub data TemplateError { line: Int, message: Text }

// Parses one header's value, which is on the given line of the template.
pub fn parse_header(text: Str, line: Int, columns: [Column]) -> List<Node> {
  build_tree(tokenize(text, line), columns)
}

// Parses the lines of the body. A line that has only section tags leaves no blank line behind.
pub fn parse_body(lines: [Str], first_line: Int, columns: [Column]) -> List<Node> {
  var tokens = List<Token>()
  for index, text in lines {
    line = first_line + index
    found = tokenize(text, line)
    tags = found.filter(token => token.kind is not :text or not token.text.is_blank())
    if tags.size > 0 and tags.all(token => token.kind is :open | :otherwise | :close) {
      tokens.extend(tags)
    } else {
      tokens.extend(found)
      tokens.push(Token { kind: :text, text: "\n", line })
    }
  }

  build_tree(tokens, columns)
}

type TokenKind = text | value | open | otherwise | close

// For a tag, `text` is what's between the braces, without any # or / at its start.
data Token { kind: TokenKind, text: Text, line: Int }

fn Token.error(self, message: Str) -> TemplateError { TemplateError { line: @line, message } }

fn tokenize(text: Str, line: Int) -> List<Token> {
  var tokens = List<Token>(), rest = text
  loop {
    (before, after) = rest.cut_text(`{{`)
    if before != "" { tokens.push(Token { kind: :text, text: before, line }) }
    inside = after else return tokens
    if inside.strip_prefix(`{{`) is some(after_escape) {
      tokens.push(Token { kind: :text, text: `{{`, line })
      rest = after_escape
      continue
    }

    (tag, some(after_tag)) = inside.cut_text(`}}`)
      else fail TemplateError { line, message: `a {{ has no }} on its line` }
    tokens.push(tag_token(unicode.trim(tag), line))
    rest = after_tag
  }
}

fn tag_token(tag: Str, line: Int) -> Token {
  if tag.strip_prefix("#") is some(text) { return Token { kind: :open, text, line } }
  if tag.strip_prefix("/") is some(text) { return Token { kind: :close, text, line } }
  Token { kind: if tag == "else" { :otherwise } else { :value }, text: tag, line }
}

type Parser { tokens: [Token], columns: [Column], next: Size = 0 }

fn build_tree(tokens: [Token], columns: [Column]) -> List<Node> {
  var parser = Parser { tokens, columns }
  nodes = parser.nodes(is_in_each: false)
  if tokens.get(parser.next) is some(token) { fail token.error("this tag is outside any section") }
  nodes
}

// Parses up to the next {{else}} or closing tag that isn't in an inner section.
fn Parser.nodes(edit self, is_in_each: Bool) -> List<Node> {
  var nodes = List<Node>()
  while @tokens.get(@next) is some(token) and token.kind is not :otherwise | :close {
    @next += 1
    nodes.push(match token.kind {
      :open => @section(token, is_in_each)
      :value => :value(@column(token.text, token))
      else => :text(token.text)
    })
  }

  nodes
}

fn Parser.section(edit self, opening: Token, is_in_each: Bool) -> Node {
  (keyword, argument) = opening.text.cut(' ')
  node: Node = match (keyword, argument) {
    ("each", none) if is_in_each => fail opening.error("#each can't be inside another #each")
    ("each", none) => :each_row(@nodes(is_in_each: true))
    ("if" | "any", some(test)) => {
      condition = @condition(test, opening)
      then = @nodes(is_in_each)
      otherwise: List<Node> = if @skip(:otherwise, "else") { @nodes(is_in_each) } else { [] }
      if keyword == "if" {
        :if_all(condition, then, otherwise)
      } else {
        :if_any(condition, then, otherwise)
      }
    }
    else => fail opening.error("a section starts with #each, #if COLUMN or #any COLUMN")
  }

  if not @skip(:close, keyword) {
    blamed = @tokens.get(@next) else opening
    fail blamed.error("expected /{keyword}, to close the #{keyword} on line {opening.line}")
  }

  node
}

fn Parser.skip(edit self, kind: TokenKind, text: Str) -> Bool {
  is_next = @tokens.get(@next) is some(token) and token.kind == kind and token.text == text
  if is_next { @next += 1 }
  is_next
}

fn Parser.condition(self, test: Str, token: Token) -> Condition {
  Condition.parse(test, @columns) catch e { fail token.error(e.message) }
}

fn Parser.column(self, name: Str, token: Token) -> Column {
  Column.named(name, @columns) catch e { fail token.error(e.message) }
}
