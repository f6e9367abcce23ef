fn item(name: Str, kind: Kind) -> Decoration { Decoration { name, kind, price: 100, minutes: 1 } }

test "an allowance admits each of its kinds and each of its decorations, and nothing else" {
  mixed = Allowance { count: 1, kinds: [:color, :painting], decorations: ["pearl", "opal", "ruby"] }
  expect mixed.admits(item("red", :color)) and mixed.admits(item("flower", :painting))
  expect mixed.admits(item(each("pearl", "opal", "ruby"), :stone))
  expect not mixed.admits(item(each("jade", "Pearl", "ｐｅａｒｌ", "pear", "pearls", ""), :stone))
}
