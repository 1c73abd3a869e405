// README.md's programs are demos, which have tests of their own.

const readme: [u8] = embed "../README.md"
const difference: [u8] = embed "../demo/difference/main.stet"
const brackets: [u8] = embed "../demo/brackets/main.stet"
const editor: [u8] = embed "../demo/editor/main.stet"

// Leaves out the comment at the top, and imports the package as a user does.
fn as_shown(demo: [u8]) -> Text {
  code = demo.utf8_lossy().cut_text("import packrat").1 else panic("a demo imports the package")
  "import local/packrat{code}"
}

test "each program in README.md is just what its demo runs" {
  blocks = readme.utf8_lossy().split_text("```stet\n").map(part => copy part.cut_text("```").0)
  expect blocks[1..] == [as_shown(difference), as_shown(brackets), as_shown(editor)]
}
