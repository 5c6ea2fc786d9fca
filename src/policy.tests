fn with_setting(name: Str, value: json.Tree) -> Policy? {
  json.try_decode<Policy>("\{\"{name}\": {value.json()}}")
}

fn as_tree(policy: Policy) -> json.Tree {
  json.Tree.read_json(json.encode(policy)) else panic("that's no JSON")
}

test "every setting that loads has just the value that was written" (written: json.Sample) {
  :object(settings) = as_tree(Policy {}) else panic("that's no object")
  for name in settings.names {
    if with_setting(name, written.tree()) is some(policy) {
      expect as_tree(policy).get(name) == written.tree()
    }
  }
}

test "bit_depths takes just the lists of numbers from 0 to 255" (numbers: List<i16>) {
  policy = with_setting("bit_depths", :list(numbers.map(number => json.Sample.int(number).tree())))
  expect (policy is not none) == numbers.all(number => 0 <= number <= 255)
}
