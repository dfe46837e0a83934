// IUPAC names, in the style that README.md gives.
import ./chains { chains_from, is_hydroxyl, parent_chains }
import ./group { Group, hydrogen }
import ./molecule { Molecule, form_decides_sameness }
import ./sameness { is_same }

// For chains of 1 to 16 carbons.
const stems: List<Text> = [
  "meth", "eth", "prop", "but", "pent", "hex", "hept", "oct", "non", "dec", "undec", "dodec",
  "tridec", "tetradec", "pentadec", "hexadec",
]

const not_digits = ascii_set_where(c => not c.is_digit())

// A chain's name ends in one of these.
type Role = parent | alkyl | alkoxy

// The name has its brackets, if it needs any.
data Branch { locant: Int, name: Text }

// `hydroxyl` is the locant of the OH. The branches are in the order that they're cited.
data Chain { role: Role, carbons: Int, hydroxyl: Int?, branches: List<Branch> }

// The molecule has to have a formula that's allowed.
pub fn name_of(molecule: Molecule) -> Text { parent_of(molecule).name() }

// The name and, if an OH has a locant, its other spelling with that before the stem: 2-butanol.
pub fn spellings_of(molecule: Molecule) -> List<Text> {
  parent = parent_of(molecule)
  var spellings: List<Text> = [parent.name()]
  if parent.hydroxyl is some(locant) and parent.shows_locants() {
    hyphen = if parent.branches.is_empty() { "" } else { "-" }
    spellings.push("{parent.cited_branches()}{hyphen}{locant}-{parent.stem()}anol")
  }

  spellings
}

// A molecule gets the same name from any end, and with its branches in any order.
pub proof fn one_name_for_each_molecule(a: Molecule, b: Molecule) {
  require is_same(a, b)
  claim name_of(a) == name_of(b)
  claim spellings_of(a) == spellings_of(b)

  form_decides_sameness(a, b)
}

fn parent_of(molecule: Molecule) -> Chain { preferred(parent_chains(molecule.standard()), :parent) }

// Chooses among chains of one length.
fn preferred(groups: [Group], role: Role) -> Chain {
  var best = Chain(groups[0], role)
  for group in groups[1..] {
    chain = Chain(group, role)
    if chain.is_preferred_to(best) { best = chain }
  }

  best
}

fn Chain.is_preferred_to(self, other: Chain) -> Bool {
  (own, others) = (@rank(), other.rank())
  if own != others { own < others } else { comes_before(@name(), other.name()) }
}

// The lowest is preferred: by the OH, the most branches, their locants sorted, and then as cited.
fn Chain.rank(self) -> (Int, Int, List<Int>, List<Int>) {
  cited = @branches.map(branch => branch.locant)
  (@hydroxyl else 0, -cited.size, cited.sorted(), cited)
}

// Alphabetical order compares letters alone, and then locants.
fn comes_before(a: Str, b: Str) -> Bool {
  if a == b { return false }
  (of_a, of_b) = (letters_of(a), letters_of(b))
  if of_a != of_b { of_a < of_b } else { locants_of(a) < locants_of(b) }
}

fn letters_of(name: Str) -> List<u8> { name.bytes.filter(byte => byte.is_letter()) }

fn locants_of(name: Str) -> List<Int> {
  name.split_in(not_digits).filter_map(word => word.to_int())
}

fn Chain.new(group: Group, role: Role) -> Chain {
  var chain = Chain { role, carbons: 0, hydroxyl: none, branches: [] }, rest = group
  while rest is :carbon(on) {
    chain.carbons += 1
    chain.attach(on.second)
    chain.attach(on.third)
    rest = on.first
  }

  chain.attach(rest)

  // The sort is stable, so like branches stay in the order of their locants.
  chain.branches.sort_with((a, b) => comes_before(a.name, b.name))
  chain
}

// Puts a group on the last carbon so far.
fn Chain.attach(edit self, group: Group) {
  if is_hydroxyl(group) {
    @hydroxyl = @carbons
  } else if group != hydrogen {
    @branches.push(Branch { locant: @carbons, name: branch_name(group) })
  }
}

fn branch_name(group: Group) -> Text {
  chain = match group {
    :end(:fluorine) => return "fluoro"
    :end(:chlorine) => return "chloro"
    :end(:bromine) => return "bromo"
    :end(:iodine) => return "iodo"
    :end(_) => panic("a hydrogen isn't a branch")
    :oxygen(next) => preferred(chains_from(next.value), :alkoxy)
    :carbon(_) => preferred(chains_from(group), :alkyl)
  }

  if chain.branches.is_empty() { chain.name() } else { in_brackets(chain.name()) }
}

fn in_brackets(name: Str) -> Text {
  if name.has('[') { "\{{name}}" } else if name.has('(') { "[{name}]" } else { "({name})" }
}

fn Chain.name(self) -> Text {
  ending = match (@role, @hydroxyl) {
    (:alkyl, _) => "yl"
    (:alkoxy, _) => "oxy"
    (:parent, none) => "ane"
    (:parent, some(locant)) => if @shows_locants() { "an-{locant}-ol" } else { "anol" }
  }

  "{@cited_branches()}{@stem()}{ending}"
}

fn Chain.stem(self) -> Str { stems[@carbons - 1] }

fn Chain.shows_locants(self) -> Bool {
  @carbons > if @role is :parent { 2 } else { 1 }
}

// The part of the name before the stem, such as 3-ethyl-2,4-dimethyl.
fn Chain.cited_branches(self) -> Text {
  citations = @branches.chunks_by(branch => branch.name).map(alike => {
    names = multiplied(alike[0].name, alike.size)
    locants = alike.map(branch => "{branch.locant}").join(",")
    if @shows_locants() { "{locants}-{names}" } else { names }
  })

  citations.join("-")
}

fn multiplied(name: Str, count: Int) -> Text {
  is_bracketed = not name[0].is_letter()
  match count {
    1 => name
    2 => if is_bracketed { "bis{name}" } else { "di{name}" }
    3 => if is_bracketed { "tris{name}" } else { "tri{name}" }
    else => {
      multiplier = if count == 4 { "tetra" } else { "{stems[count - 1]}a" }
      if is_bracketed { "{multiplier}kis{name}" } else { "{multiplier}{name}" }
    }
  }
}
