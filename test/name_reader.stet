// Builds the molecule that a name describes. It knows nothing of how a chain is chosen.
import ./model { Graph }

pub const stems: List<Text> = [
  "meth", "eth", "prop", "but", "pent", "hex", "hept", "oct", "non", "dec", "undec", "dodec",
  "tridec", "tetradec", "pentadec", "hexadec",
]

pub const halogens: List<(Text, Text)> = [
  ("F", "fluoro"),
  ("Cl", "chloro"),
  ("Br", "bromo"),
  ("I", "iodo"),
]

// For one branch, two alike, and so on.
pub const multipliers: List<Text> = [
  "", "di", "tri", "tetra", "penta", "hexa", "hepta", "octa", "nona", "deca",
]

pub const bracket_multipliers: List<Text> = ["", "bis", "tris", "tetrakis"]

const digits = ascii_set("0123456789")

type Reader { graph: Graph = Graph {}, rest: Str }

// Returns none if the text isn't a name, or would give an atom too many bonds.
pub fn read_name(name: Str) -> Graph? {
  var reader = Reader { rest: name }
  chain = try reader.read_chain()
  if not reader.eat("ane") {
    if not reader.eat("an") { return none }
    locant = if reader.eat("-") { try reader.read_locants().first() } else { 1 }
    if not reader.eat("ol") { return none }
    reader.graph.add_bond(try chain.get(locant - 1), reader.graph.add_atom("O"))
  }

  graph = reader.graph
  is_whole = reader.rest.is_empty() and graph.atoms().all(atom => graph.hydrogens(atom) >= 0)
  if is_whole { graph } else { none }
}

// Reads any branches and then a stem, and returns the chain's carbons.
fn Reader.read_chain(edit self) -> List<Int>? {
  var branches = List<(Int, Int)>()
  loop {
    if @read_stem(["an", "yl)", "yl]", "yl}", "oxy)", "oxy]", "oxy}"]) is some(chain) {
      for (locant, atom) in branches { @graph.add_bond(try chain.get(locant - 1), atom) }
      return chain
    }

    if not branches.is_empty() and not @eat("-") { return none }
    var locants = @read_locants()
    if locants.is_empty() { locants.push(1) }

    // Tris has to be tried before tri.
    is_multiplied = (bracket_multipliers.get(locants.size - 1) is some(word) and @eat(word))
      or @eat(try multipliers.get(locants.size - 1))
    if not is_multiplied { return none }

    start = @rest
    for locant in locants {
      @rest = start
      branches.push((locant, try @read_branch()))
    }
  }
}

// Reads a list such as 2,2,4-, if there is one.
fn Reader.read_locants(edit self) -> List<Int> {
  (list, some(after)) = @rest.cut('-') else return []
  if list.skip(0, digits) == 0 { return [] }
  @rest = after
  list.split(',').map(number => number.to_int() else 0)
}

// Returns the atom that the branch joins by.
fn Reader.read_branch(edit self) -> Int? {
  for (symbol, prefix) in halogens {
    if @eat(prefix) { return @graph.add_atom(symbol) }
  }

  for brackets in ["()", "[]", "\{}"] {
    if not @eat(brackets[..1]) { continue }
    atom = try @read_joint(try @read_chain())
    return if @eat(brackets[1..]) { atom } else { none }
  }

  @read_joint(try @read_stem(["yl", "oxy"]))
}

fn Reader.read_joint(edit self, chain: [Int]) -> Int? {
  if @eat("yl") { return chain[0] }
  if not @eat("oxy") { return none }
  oxygen = @graph.add_atom("O")
  @graph.add_bond(oxygen, chain[0])
  oxygen
}

// Reads a stem if one of these endings follows it, and returns its carbons.
fn Reader.read_stem(edit self, endings: [Str]) -> List<Int>? {
  at = try stems.find_where(stem => {
    @rest.strip_prefix(stem) is some(after) and endings.any(ending => after.starts_with(ending))
  })

  _ = @eat(stems[at])
  chain = List.filled_by(at + 1, _ => @graph.add_atom("C"))
  for i in 1..chain.size { @graph.add_bond(chain[i - 1], chain[i]) }
  chain
}

fn Reader.eat(edit self, text: Str) -> Bool {
  @rest = @rest.strip_prefix(text) else return false
  true
}
