// A construction as the designer wrote it.
import ./glaze { Glaze }
import ./symmetry { Count }
import ./tile { Tile }
import ./trail { Trail }

pub data Site { file: Text, line: Int }

pub data Statement { site: Site, command: Command }

pub type Command =
  | assign(names: List<Text>, value: Expression)
  | call(Call)
  | mark(List<Expression>)
  | glaze(Glaze, points: List<Expression>)
  | glaze_elsewhere(Glaze)
  | reflect(mirror: Expression, body: List<Statement>)
  | repeat(around: Around, body: List<Statement>)

pub data Around { count: Count, center: Expression, from: Expression, to: Expression }

pub type Expression = name(Text) | call(Call)

pub data Call { name: Text, arguments: List<Expression> }

pub data TileLine { site: Site, tile: Tile, corners: List<Text> }

pub data Procedure {
  site: Site,
  name: Text,
  parameters: List<Text>,
  body: List<Statement>,
  ending: Return?,
}

pub data Return { site: Site, results: List<Expression> }

pub data Design { header: TileLine, procedures: List<Procedure>, body: List<Statement> }

// Something that the designer has to mend.
pub data Mistake { trail: Trail, message: Text }

pub fn Site.text(self) -> Text { "{@file}:{@line}" }

// Makes a mistake that's found before anything is run, and so has no callers.
pub fn Mistake.at(site: Site, message: Str) -> Mistake { Mistake { trail: Trail(site), message } }

pub fn Mistake.text(self) -> Text { "{@trail.site.text()}: {@message}{@trail.callers_text()}" }

pub fn Expression.brief(self) -> Text {
  match self {
    :name(name) => name
    :call(call) => "{call.name}(...)"
  }
}
