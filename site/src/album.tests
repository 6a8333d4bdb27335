import ./ball { Gap }
import ./lift { Lift }
import ./samples { steel, wood }

fn pair(degrees: Int, last_gap: Gap = 0) -> Setup {
  Setup { balls: [steel(100), steel(100, gap: last_gap)], lift: Lift { degrees } }
}

type Step = keep(u8, Gap) | remove(Letter) | reload

// There are only nine angles, so they often come again.
test "whatever is kept and removed, the album agrees with six plain boxes" (steps: List<Step>) {
  var album = Album(), boxes = List<Setup?>()
  boxes.grow_by(6, none)
  for step in steps {
    match step {
      :keep(number, gap) => {
        swung = pair(5 + number % 9, last_gap: gap)
        keeping = album.keep(swung)
        if boxes.find_where(box => box?.lift == swung.lift) is some(at) {
          expect keeping == :already(Letter.all[at])
        } else if boxes.find_where(box => box is none) is some(at) {
          expect keeping == :added(Letter.all[at])
          boxes[at] = swung
        } else {
          expect keeping == :refused
        }
      }
      :remove(letter) => {
        album.remove(letter)
        boxes[Int(letter)] = none
      }
      :reload => album = json.decode<Album>(json.encode(album))
    }

    expect Letter.all.map(letter => album.get(letter)) == boxes
  }
}

test "a seventh result is refused, but one of the six is still named" {
  var album = Album()
  for i, letter in Letter.all { expect album.keep(pair(10 + i)) == :added(letter) }
  expect album.keep(pair(30)) == :refused and album.keep(pair(12, last_gap: 7)) == :already(:c)
}

test "any other difference makes a new result" {
  var album = Album()
  _ = album.keep(pair(30))
  other = each(
    pair(29),
    Setup { ..pair(30), lift: Lift { ends: :right } },
    Setup { balls: [steel(100), wood(100)] },
    Setup { balls: [steel(100), steel(110)] },
    Setup { balls: [steel(100, gap: 1), steel(100)] },
    Setup { balls: List.filled(3, steel(100)) },
  )

  expect album.keep(other) == :added(:b)
}

test "a saved code that's damaged, or has no impact, frees its letter and spoils no other" {
  code = each("nonsense", "left-2-30_steel-10-0_steel-10-0")
  var album = json.decode<Album>(
    json.fill(`{"codes":[["a",?],["b","left-1-20_steel-10-0_steel-10-0"]]}`, code)
  )
  expect album.get(:a) is none and album.keep(pair(30)) == :added(:a) and album.get(:b) == pair(20)
}
