// The README's examples.
import ./input { read_request }
import ./layout { as_text }
import ./planner { plan }
import ./report { Report }

const readme: [u8] = embed "../README.md"
const demo: [u8] = embed "../demo/farm.json"
const replan: [u8] = embed "../demo/replan.json"
const library_test: [u8] = embed "../test/library.tests"

fn text_plan(source: [u8]) -> Text {
  request = read_request(source)
  as_text(Report(request, plan(request)))
}

test "the demo prints what the README shows" {
  expect readme.contains("$ tmp/main demo/farm.json\n{text_plan(demo)}```")
}

test "the demo's replan has the lines that the README shows, and prints what it shows" {
  (_, some(rest)) = readme.cut_bytes("```json\n") else panic("the README has the lines to add")
  windier = demo.replace(`11:00:00Z", "wind": 7.1`, `11:00:00Z", "wind": 8.5`)
  expect replan == concat([windier[..2], rest.cut_bytes("```").0, windier[2..]])
  expect readme.contains("$ tmp/main demo/replan.json\n{text_plan(replan)}```")
}

test "the demo's replan with a margin has the line that the README shows" {
  (_, some(rest)) = readme.cut_bytes("```json\n") else panic("the README has the lines to add")
  (_, some(margin)) = rest.cut_bytes("```json\n") else panic("the README has the margin to add")
  printed = text_plan(concat([replan[..2], margin.cut_bytes("```").0, replan[2..]]))
  recalls = printed.cut_text("\nBooked").0
  expect recalls.contains("with 15 min to spare") and readme.contains("```\n{recalls}```")
}

test "the README's library example is the one that's tested" {
  (_, some(rest)) = library_test.cut_bytes("import windplan") else panic("it imports the library")
  example = rest.cut_bytes("\n  // The README's example ends here.").0
  expect readme.contains(concat(["import farm/windplan", example, "}\n```"]))
}
