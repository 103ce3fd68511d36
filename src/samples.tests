// Values that several modules' tests share.
import ./rules { Rules }

const example_rules_json: [u8] = embed "../example/rules.json"

pub fn example_rules() -> Rules {
  Rules.parse(example_rules_json) catch _ { panic("the example is valid") }
}
