// Reads a construction. README.md describes the language.
import scan
import unicode
import ./syntax { Call, Command, Design, Expression, Mistake, Site, Statement, TileLine }
import ./tile { Tile }

const keywords: List<Text> = ["tile", "mark"]

type Parser { file: Str, input: scan.Scanner, lines: scan.LineIndex }

pub fn parse_design(file: Str, text: Str) -> Design {
  var parser = Parser(file, text)
  header = parser.tile_line()
  var body = List<Statement>()
  while not parser.is_done() {
    body.push(parser.statement() catch TooDeep(_) {
      fail parser.mistake("this is nested too deeply")
    })
  }

  Design { header, body }
}

fn Parser.new(file: Str, text: Str) -> Parser {
  content = text.trim_prefix("\u{feff}")  // Some editors begin a file with a byte-order mark.
  Parser {
    file,
    input: scan.new(content, scan.Comments { line: "#" }),
    lines: scan.LineIndex(content),
  }
}

fn Parser.tile_line(edit self) -> TileLine {
  site = @site()
  if not @eat_word("tile") {
    fail @expected("a first line such as `tile square A, B, C, D`")
  }

  tile = Tile.from_name(@next_word()) else fail @expected("`square` or `hexagon`")
  @expect_word(tile.name)
  TileLine { site, tile, corners: @names() }
}

fn Parser.statement(edit self) -> Statement {
  site = @site()
  Statement { site, command: @command() }
}

fn Parser.command(edit self) -> Command {
  if @eat_word("mark") { return :mark(@expressions()) }

  names = @names()
  @expect_symbol("=")
  :assign(names, @expression())
}

fn Parser.expressions(edit self) -> List<Expression> {
  var expressions: List<Expression> = [@expression()]
  while @input.eat_token(",") { expressions.push(@expression()) }
  expressions
}

fn Parser.expression(edit self) -> Expression {
  max_depth 1000

  name = @name()
  if @input.eat_token("(") { :call(@rest_of_call(name)) } else { :name(name) }
}

fn Parser.rest_of_call(edit self, name: Str) -> Call {
  if @input.eat_token(")") { return Call { name, arguments: [] } }
  arguments = @expressions()
  @expect_symbol(")")
  Call { name, arguments }
}

fn Parser.names(edit self) -> List<Text> {
  var names: List<Text> = [@name()]
  while @input.eat_token(",") { names.push(@name()) }
  names
}

fn Parser.name(edit self) -> Text {
  word = @next_word()
  if word.is_empty() or word[0].is_digit() or keywords.has(word) { fail @expected("a name") }
  @expect_word(word)
  word
}

// Returns the word that comes next, if any, without consuming it.
fn Parser.next_word(edit self) -> Text {
  _ = @input.skip_to_token()
  var ahead = copy @input
  ahead.eat_chars_while(char => unicode.is_letter(char) or char is '0'..='9' | '_' | '\'')
}

fn Parser.eat_word(edit self, word: Str) -> Bool { @next_word() == word and @input.eat(word) }

fn Parser.expect_word(edit self, word: Str) {
  if not @eat_word(word) { fail @expected("`{word}`") }
}

fn Parser.expect_symbol(edit self, symbol: Str) {
  if not @input.eat_token(symbol) { fail @expected("`{symbol}`") }
}

fn Parser.is_done(edit self) -> Bool { @input.skip_to_token() is none }

fn Parser.site(edit self) -> Site {
  offset = if @is_done() { @input.text.trim_end().size } else { @input.offset() }
  Site { file: @file, line: @lines.line_at(offset) }
}

fn Parser.mistake(edit self, message: Str) -> Mistake { Mistake { site: @site(), message } }

fn Parser.expected(edit self, wanted: Str) -> Mistake {
  word = @next_word()
  found = match @input.peek() {
    none => "the end of the file"
    some(char) => if word.is_empty() { "`{char}`" } else { "`{word}`" }
  }

  @mistake("expected {wanted}, but found {found}")
}
