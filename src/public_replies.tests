import random
import ./testing/model
import ./testing/published { add_release, ask }

data Numbered { number: Int }
data Page is Json { releases: List<Numbered>, next: Text? }

test "the list's pages have every release, newest first" {
  var rng = random.new(1), archive = Archive.new()
  draft = model.draw(edit rng).draft(1)
  for _ in 0..201 { add_release(edit archive, draft, 1) }
  first = ask<Page>(archive, :releases("")) else panic("there's a list")
  second = ask<Page>(archive, :releases(first.next else "")) else panic("there's a list")
  expect (first.releases + second.releases).map(it => it.number)
    == List.filled_by(201, at => 201 - at)
  expect second.next is none
}
