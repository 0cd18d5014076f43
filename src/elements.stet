// The chemical elements, and their symbols.

// An atomic number.
pub type Element = u8 where 1 <= it <= 118

pub const hydrogen: Element = 1
pub const carbon: Element = 6
pub const nitrogen: Element = 7
pub const oxygen: Element = 8
pub const sulfur: Element = 16

const periodic_table = """
  H He
  Li Be B C N O F Ne
  Na Mg Al Si P S Cl Ar
  K Ca Sc Ti V Cr Mn Fe Co Ni Cu Zn Ga Ge As Se Br Kr
  Rb Sr Y Zr Nb Mo Tc Ru Rh Pd Ag Cd In Sn Sb Te I Xe
  Cs Ba La Ce Pr Nd Pm Sm Eu Gd Tb Dy Ho Er Tm Yb Lu Hf Ta W Re Os Ir Pt Au Hg Tl Pb Bi Po At Rn
  Fr Ra Ac Th Pa U Np Pu Am Cm Bk Cf Es Fm Md No Lr Rf Db Sg Bh Hs Mt Ds Rg Cn Nh Fl Mc Lv Ts Og
  """

const symbols: List<Text> = periodic_table.words().map(word => copy word)

pub fn from_symbol(text: Str) -> Element? {
  position = try symbols.find_where(each => each == text)
  Element(position + 1)
}

pub fn symbol(element: Element) -> Str { symbols[element - 1] }

test from_symbol {
  "H"  => 1
  "C"  => 6
  "Cl" => 17
  "Au" => 79
  "Og" => 118
  "c"  => none
  ""   => none
}

test "each element has a symbol of its own" {
  element = Element(each(1..=118))
  expect from_symbol(symbol(element)) == element
}
