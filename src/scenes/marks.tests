// A fragment's marks find a class of compounds, and nothing else.
import server/scenarios
import ./helpers { add, expect_hits, restart, search, send, with_server }
import /test/graphs { chain }

with scenarios

const coumarin = "C,C,C,C,C,C,C,C,C,O,O/0=1,0-5,0-9,1-2,2=3,3-4,4=5,5-6,6=7,7-8,8-9,8=10"

// Starts a server that has these compounds, and the default work limit.
fn with_library(scene: fn()) {
  with_server(flags: [], () => {
    add("C,C,O/0-1,1=2", "acetaldehyde")
    add("C,C,O,N/0-1,1=2,1-3", "acetamide")
    add("C,C,O,O/0-1,1=2,1-3", "acetic acid")
    add("C,C,O,C/0-1,1=2,1-3", "acetone")
    add("C,C,C,C,C,C,O,C/0:1,0:5,0-6,1:2,2:3,3:4,4:5,6-7", "anisole")
    add(coumarin, "coumarin")
    add("C,C,C,C,C,C/0=1,0-5,1-2,2-3,3-4,4-5", "cyclohexene")
    add("C,C,C,C,C/0-1,0-4,1=2,2-3,3=4", "cyclopentadiene")
    add("C,C,C/0-1,0-2,1-2", "cyclopropane")
    add(
      "C,C,C,C,C,C,C,C,C,C,C,C,C/0-1,0-4,1:2,1:5,2-3,2:8,3:4,3:9,4:12,5:6,6:7,7:8,9:10,10:11,11:12",
      "fluorene",
    )
    add("O,C,C,C,C/0-1,0-4,1=2,2-3,3=4", "furan")
    add("C,C,C,C,C,C,O,C,O/0:1,0:5,0-6,1:2,1-8,2:3,3:4,4:5,6-7", "guaiacol")
    add("C,C,O,O,C/0-1,1=2,1-3,3-4", "methyl acetate")
    add("C,C,C,C,C,C,O/0=1,0-5,0-6,1-2,2=3,3-4,4=5", "phenol")
    add("C,C,C,C,C,C,O,H/0:1,0:5,0-6,1:2,2:3,3:4,4:5,6-7", "phenol with H")
    add("C,C,C/0-1,1-2", "propane")
    add("N,C,C,C,C,C/0=1,0-5,1-2,2=3,3-4,4=5", "pyridine")
    add("S,C,C,C,C/0:1,0:4,1:2,2:3,3:4", "thiophene")
    add("O,H,H/0-1,0-2", "water")
    scene()
  })
}

test "a closed oxygen finds a hydroxyl and not an ether, whether or not hydrogens are drawn" {
  with_library(() => {
    expect search("C,O!/0-1") == [
      "HIT s 1,3 acetic acid",
      "HIT s 1,8 guaiacol",
      "HIT s 0,6 phenol",
      "HIT s 0,6 phenol with H",
    ]
    for free_phenol in [
      "C,C,C,C,C,C,O!/0-1,0=5,0-6,1=2,2-3,3=4,4-5", "C,C,C,C,C,C,O!/0:1,0:5,0-6,1:2,2:3,3:4,4:5",
    ] {
      expect_hits(free_phenol, ["guaiacol", "phenol", "phenol with H"])
    }

    expect search("C,O!,H/0-1,1-2") == ["HIT s 0,6,7 phenol with H"]
    expect_hits("*,O,*/0-1,1-2", ["anisole", "guaiacol", "methyl acetate"])
  })
}

test "closed atoms and lists tell aldehydes, acids, esters and amides apart" {
  with_library(() => {
    expect search("C,C!,O/0-1,1=2") == ["HIT s 0,1,2 acetaldehyde"]
    expect search("O,C,O!/0=1,1-2") == ["HIT s 2,1,3 acetic acid"]
    expect search("O,C,N|O/0=1,1-2")
      == ["HIT s 2,1,3 acetamide", "HIT s 2,1,3 acetic acid", "HIT s 2,1,3 methyl acetate"]
    expect_hits("O,C,N|O!/0=1,1-2", ["acetamide", "acetic acid"])
  })
}

test "a closed atom has no bond that isn't drawn, even to another matched atom" {
  with_library(() => {
    expect_hits("C!,C!,C!/0-1,1-2", ["propane"])
    expect_hits("C,C!,C/0-1,1-2", [
      "cyclohexene", "cyclopentadiene", "cyclopropane", "fluorene", "propane",
    ])
    expect search("*!") == ["HIT s 0 water"]
  })
}

test "a tilde matches a bond of any kind, but there has to be a bond" {
  with_library(() => {
    expect search("O,C,O/0~1,1=2")
      == ["HIT s 3,1,2 acetic acid", "HIT s 9,8,10 coumarin", "HIT s 3,1,2 methyl acetate"]
    expect_hits("C,C,C,C,C,C/0~1,0-5,1-2,2-3,3-4,4-5", ["cyclohexene"])
    expect_hits("C,C,C/0~1,0~2,1~2", ["cyclopropane"])
  })
}

test "a ring's marks count as their first choices in deciding whether it's aromatic" {
  with_library(() => {
    expect_hits("*,C,C,C,C,C/0=1,0-5,1-2,2=3,3-4,4=5", [
      "anisole", "coumarin", "fluorene", "guaiacol", "phenol", "phenol with H", "pyridine",
    ])
    expect_hits("O|S,C,C,C,C/0-1,0-4,1=2,2-3,3=4", ["furan", "thiophene"])
    expect_hits("C|O,C,C,C,C/0-1,0-4,1=2,2-3,3=4", ["cyclopentadiene"])
    expect_hits("O|C,C,C,C,C/0-1,0-4,1=2,2-3,3=4", ["furan"])
    expect_hits("O|C,C,C,C,C/0~1,0~4,1:2,2~3,3:4", ["fluorene", "furan"])
    expect_hits("O|C,C,C,C,C/0~1,0~4,1~2,2~3,3~4", ["cyclopentadiene", "fluorene", "furan"])
    expect_hits("*,C,C,C,C/0~1,0~4,1~2,2~3,3~4", [
      "cyclopentadiene", "fluorene", "furan", "thiophene",
    ])
  })
}

test "a malformed mark is refused, and so is any mark in a compound" {
  with_server(() => {
    for (fragments, reason) in [
      ("C|C O|H", "bad_list"),
      ("C| C|Xx C|* C!|N C!! !", "unknown_element"),
      ("C,C/0~~1", "bad_bond"),
      ("C,C/0~1,0-1", "repeated_bond"),
    ] {
      for fragment in fragments.words() {
        expect send("chemist", "SEARCH s 99 {fragment}\n") == "ERR {reason}\n"
      }
    }

    expect send("curator", "ADD N|O x\nADD * x\nADD O! x\n") == "ERR unknown_element\n".repeat(3)
    expect send("curator", "ADD C,C/0~1 x\nGET x\n") == "ERR bad_bond\nERR no_such_compound\n"
  })
}

test "with a work limit of one step, just the compounds that pass the screen are unchecked" {
  with_library(() => {
    restart(flags: ["--work-limit", "1"])
    expect search("S,*/0~1") == ["UNCHECKED s thiophene"]
    expect search("N|S,*/0~1")
      == ["UNCHECKED s acetamide", "UNCHECKED s pyridine", "UNCHECKED s thiophene"]
    expect search("*,C,O!/0~1,1=2") == [
      "UNCHECKED s acetaldehyde",
      "UNCHECKED s acetamide",
      "UNCHECKED s acetic acid",
      "UNCHECKED s acetone",
      "UNCHECKED s coumarin",
      "UNCHECKED s methyl acetate",
    ]
  })
}

test "a long chain of lists is found within the default work limit" {
  with_library(() => {
    add(chain("C", "-", 60), "wax")
    expect_hits(chain("C|N|O", "~", 60), ["wax"])
  })
}

test "README.md's fragment for an acid, an ester or an amide finds one in an aromatic ring" {
  with_server(() => {
    add("C,C,O,N/0-1,1=2,1-3", "acetamide")
    add("C,C,O,O/0-1,1=2,1-3", "acetic acid")
    add("C,C,O,C/0-1,1=2,1-3", "acetone")
    add(coumarin, "coumarin")
    expect send("a", "SEARCH e 9 O,C,N|O/0=1,1~2\n")
      == "OK\nHIT e 2,1,3 acetamide\nHIT e 2,1,3 acetic acid\nHIT e 10,8,9 coumarin\nDONE e 3 0\n"
  })
}

test "two rings that share a nitrogen match other drawings if both are drawn alike" {
  atoms = "O,C,C,C,C,N,C,C,C,C,N,C,C,C,C,C,C"
  plain = "{atoms}/0=1,1-2,1-10,2=3,3-4,4=5,4-9,5-6,6=7,7-8,8=9,8-16,9-10,10-11,11=12,11-16,12-13,13=14,14-15,15=16"
  other_rings = "4:5,4:9,5:6,6:7,7:8,8:9,8:16,9:10,10:11,11:12,11:16,12:13,13:14,14:15,15:16"
  with_server(() => {
    add(plain, "canthin-6-one")
    expect_hits("{atoms}/0=1,1-2,1-10,2=3,3-4,{other_rings}", [])
    expect_hits("{atoms}/0=1,1:2,1:10,2:3,3:4,{other_rings}", ["canthin-6-one"])
  })
}

test "loosening a ring's double bond loses a hit, unless its single bonds are loosened too" {
  chromone = "O,C,C,C,O,C,C,C,C,C,C"
  benzene = "5:6,5:10,6:7,7:8,8:9,9:10"
  substituents = "3-11,11:12,11:16,12:13,13:14,14:15,15:16,2-17,7-18,9-19,13-20,14-21"
  with_server(() => {
    add(
      "{chromone},C,C,C,C,C,C,O,O,O,O,O/0=1,1-2,1-10,2=3,3-4,4-5,{benzene},{substituents}",
      "quercetin",
    )
    expect_hits("{chromone}/0=1,1-2,1-10,2=3,3-4,4-5,{benzene}", ["quercetin"])
    expect_hits("{chromone}/0=1,1-2,1-10,2~3,3-4,4-5,{benzene}", [])
    expect_hits("{chromone}/0=1,1~2,1~10,2~3,3~4,4~5,{benzene}", ["quercetin"])
  })
}
