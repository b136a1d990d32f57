// Reads a construction. README.md describes the language.
import scan
import unicode
import ./glaze { Glaze }
import ./symmetry { Count }
import ./syntax {
  Around, Call, Command, Design, Expression, Mistake, Procedure, Return, Site, Statement, TileLine,
}
import ./tile { Tile }

const keywords: List<Text> = ["tile", "mark", "procedure", "return", "reflect", "repeat"]

const too_deep = "this is nested too deeply"

type Parser { file: Str, input: scan.Scanner, lines: scan.LineIndex }

pub fn parse_design(file: Str, text: Str) -> Design {
  content = normalized(text)
  var parser = Parser(file, content)
  parser.design() catch TooDeep(_) { fail parser.mistake(too_deep) }
}

pub fn parse_library(file: Str, text: Str) -> List<Procedure> {
  content = normalized(text)
  var parser = Parser(file, content)
  parser.library() catch TooDeep(_) { fail parser.mistake(too_deep) }
}

// Some editors begin a file with a byte-order mark, or end its lines with a carriage return.
fn normalized(text: Str) -> Text {
  text.trim_prefix("\u{feff}").replace("\r\n", "\n").replace("\r", "\n")
}

fn Parser.new(file: Str, content: Str) -> Parser {
  Parser {
    file,
    input: scan.new(content, scan.Comments { line: "#" }),
    lines: scan.LineIndex(content),
  }
}

fn Parser.design(edit self) -> Design {
  var design = Design { header: @tile_line(), procedures: [], body: [] }
  while not @is_done() {
    if @next_word() == "procedure" {
      design.procedures.push(@procedure())
    } else {
      design.body.push(@statement())
    }
  }

  design
}

fn Parser.library(edit self) -> List<Procedure> {
  var procedures = List<Procedure>()
  while not @is_done() { procedures.push(@procedure()) }
  procedures
}

fn Parser.tile_line(edit self) -> TileLine {
  site = @site()
  if not @eat_word("tile") {
    fail @expected("a first line such as `tile square A, B, C, D`")
  }

  tile = Tile.from_name(@next_word()) else fail @expected("`square` or `hexagon`")
  @expect_word(tile.name)
  TileLine { site, tile, corners: @names() }
}

fn Parser.procedure(edit self) -> Procedure {
  site = @site()
  @expect_word("procedure")
  name = @name()
  @expect_symbol("(")
  parameters = @names()
  @expect_symbol(")")
  @expect_symbol("\{")
  body = @statements()
  ending = @ending()
  @expect_symbol("}")
  Procedure { site, name, parameters, body, ending }
}

fn Parser.ending(edit self) -> Return? {
  site = @site()
  if @eat_word("return") { Return { site, results: @expressions() } } else { none }
}

fn Parser.statements(edit self) -> List<Statement> {
  var body = List<Statement>()
  while @next_word() is not ("" | "return") {
    statement = @statement()
    if statement.command is :glaze_elsewhere(_) {
      fail Mistake.at(statement.site, "`elsewhere` can't be in a block or a procedure")
    }

    body.push(statement)
  }

  body
}

fn Parser.statement(edit self) -> Statement {
  site = @site()
  Statement { site, command: @command() }
}

fn Parser.command(edit self) -> Command {
  if @eat_word("mark") { return :mark(@expressions()) }
  if @eat_word("repeat") { return :repeat(@around(), @block()) }
  if @eat_word("reflect") { return :reflect(@expression_after("across"), @block()) }

  names = @names()

  // `glaze` isn't reserved, since designs use it as a name. No word can follow a name here.
  if names == ["glaze"] and not @next_word().is_empty() { return @rest_of_glaze() }
  if names is [name] and @input.eat_token("(") { return :call(@rest_of_call(name)) }
  @expect_symbol("=")
  :assign(names, @expression())
}

fn Parser.rest_of_glaze(edit self) -> Command {
  glaze = Glaze.from_name(@next_word())
    else fail @expected("a glaze ({Glaze.all.map(known => known.name).join(", ")})")
  @expect_word(glaze.name)
  if @eat_word("at") { return :glaze(glaze, @expressions()) }
  if @eat_word("elsewhere") { return :glaze_elsewhere(glaze) }
  fail @expected("`at` or `elsewhere`")
}

fn Parser.around(edit self) -> Around {
  Around {
    count: @count() else fail @expected("a count of 2 or more"),
    center: @expression_after("around"),
    from: @expression_after("from"),
    to: @expression_after("to"),
  }
}

fn Parser.count(edit self) -> Count? {
  word = @next_word()
  count = try Count.of(try word.to_int())
  @expect_word(word)
  count
}

fn Parser.block(edit self) -> List<Statement> {
  max_depth 1000

  @expect_symbol("\{")
  body = @statements()
  @expect_symbol("}")
  body
}

fn Parser.expression_after(edit self, word: Str) -> Expression {
  @expect_word(word)
  @expression()
}

fn Parser.expressions(edit self) -> List<Expression> {
  var expressions: List<Expression> = [@expression()]
  while @input.eat_token(",") { expressions.push(@expression()) }
  expressions
}

fn Parser.expression(edit self) -> Expression {
  max_depth 1000

  name = @name()
  if @input.eat_token("(") { :call(@rest_of_call(name)) } else { :name(name) }
}

fn Parser.rest_of_call(edit self, name: Str) -> Call {
  if @input.eat_token(")") { return Call { name, arguments: [] } }
  arguments = @expressions()
  @expect_symbol(")")
  Call { name, arguments }
}

fn Parser.names(edit self) -> List<Text> {
  var names: List<Text> = [@name()]
  while @input.eat_token(",") { names.push(@name()) }
  names
}

fn Parser.name(edit self) -> Text {
  word = @next_word()
  if word.is_empty() or word[0].is_digit() or keywords.has(word) { fail @expected("a name") }
  @expect_word(word)
  word
}

// Returns the word that comes next, if any, without consuming it.
fn Parser.next_word(edit self) -> Text {
  _ = @input.skip_to_token()
  var ahead = copy @input
  ahead.eat_chars_while(
    char => unicode.is_letter(char) or char is '0'..='9' | '_' | '\'' | '‘' | '’'
  )
}

fn Parser.eat_word(edit self, word: Str) -> Bool { @next_word() == word and @input.eat(word) }

fn Parser.expect_word(edit self, word: Str) {
  if not @eat_word(word) { fail @expected("`{word}`") }
}

fn Parser.expect_symbol(edit self, symbol: Str) {
  if not @input.eat_token(symbol) { fail @expected("`{symbol}`") }
}

fn Parser.is_done(edit self) -> Bool { @input.skip_to_token() is none }

fn Parser.site(edit self) -> Site {
  offset = if @is_done() { @input.text.trim_end().size } else { @input.offset() }
  Site { file: @file, line: @lines.line_at(offset) }
}

fn Parser.mistake(edit self, message: Str) -> Mistake { Mistake.at(@site(), message) }

fn Parser.expected(edit self, wanted: Str) -> Mistake {
  word = @next_word()
  found = match @input.peek() {
    none => "the end of the file"
    some(char) => if word.is_empty() { "`{char}`" } else { "`{word}`" }
  }

  @mistake("expected {wanted}, but found {found}")
}
