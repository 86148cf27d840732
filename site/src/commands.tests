import test_tabs { css, wait }
import ./helpers { deep_trap, spot }
import ./pixels { canvas }
import ./playing { carry, news, open_page, open_saved }

with test_tabs

test "a piece and the pillar can both be moved by keys alone" {
  tab = open_page()
  tab.press_in(canvas(), "up")
  expect tab.texts(css("#cursor")) == ["d2: rings, strength −9"]
  for key in ["enter", "up", "left", "enter"] { tab.press(key) }
  expect news(tab)[1] == "You moved d2 to c3."

  for key in ["u", "up", "left", "left", "left", "left"] { tab.press(key) }
  expect tab.texts(css("#cursor")) == ["The pillar"]
  for key in ["enter", "up", "enter"] { tab.press(key) }
  expect news(tab)[1] == "You moved the shadow."
}

test "Escape, or a dialog that opens, ends a drag without a move" {
  tab = open_page()
  carry(tab, spot("d2"), spot("d3"))
  tab.press(each("escape", "n"))
  tab.pointer_up()
  tab.press("escape")
  expect news(tab)[0] == "Your move."
}

test "the rules open and close" {
  tab = open_page()
  tab.click("Rules")
  expect tab.is_visible(css("h2", text: "How to play"))
  for topic in ["Play from here", "fallen piece", "Missed a win", "Allowed a win", "Back a turn"] {
    expect tab.has_text(css("dialog"), topic)
  }

  tab.click("Got it")
  expect not tab.is_visible(css("h2", text: "How to play"))
}

test "U takes back one move, however long it's held" {
  tab = open_saved(:vasarely, none, "d2-d3 d6-d5 b2-b3")
  tab.key_down("u")
  for _ in 0..3 { tab.key_repeat("u") }
  tab.key_up("u")
  tab.reload()
  expect news(tab)[1] == "Crosses moved d6 to d5."
}

test "no key but an arrow does more when it's held than when it's pressed" {
  set_time_limit(120s)
  tab = open_saved(:vasarely, none, deep_trap)
  tab.press_in(canvas(), "up")
  for key in "enter space ? a b c d e f g h i j k l m n o p q r s t u v w x y z".split(' ') {
    tab.key_down(key)
    wait(200ms)
    pressed = (tab.screen(), tab.stored(:local, "game"))
    tab.key_repeat(key)
    wait(200ms)
    expect (tab.screen(), tab.stored(:local, "game")) == pressed
    tab.key_up(key)
    tab.press("escape")
  }
}

test "on each keyboard, just the key that's marked B strips the background" {
  (bottom_row, marked_b) = each(
    ("z x c v b n m", "KeyB"),
    ("; q j k x b m", "KeyN"),  // Dvorak
    ("я ч с м и т ь", "KeyB"),
    ("ζ χ ψ ω β ν μ", "KeyB"),
    ("ㅋ ㅌ ㅊ ㅍ ㅠ ㅜ ㅡ", "KeyB"),
    ("Ω ≈ ç √ ∫ Dead µ", "KeyB"),  // A Mac, with Option down
  )

  codes = ["KeyZ", "KeyX", "KeyC", "KeyV", "KeyB", "KeyN", "KeyM"]
  for i, key in bottom_row.split(' ').list() {
    expect is_strip_key(KeyEvent { key, code: codes[i] }) == (codes[i] == marked_b)
  }
}

test "on a Turkish F keyboard, the ç in B's place strips the background, and so does its own B" {
  expect is_strip_key(KeyEvent { key: "ç", code: "KeyB" })
  expect is_strip_key(KeyEvent { key: "b", code: "Comma" })
  expect not is_strip_key(KeyEvent { key: "ö", code: "KeyX" })
}

test "a shortcut goes by its place for another script, but not for an accented Latin letter" {
  for (key, read_as) in [("г", "U"), ("ç", "ç"), ("ğ", "ğ"), ("∫", "∫")] {
    expect in_latin(KeyEvent { key, code: "KeyU" }).key == read_as
  }
}

test "a screen reader hears each square's piece and strength, and the cursor stops at the rim" {
  tab = open_page()
  tab.focus(canvas())
  for (key, times, heard) in [
    ("up", 1, "d2: rings, strength −9"),
    ("up", 1, "d3: empty, strength −1"),
    ("up", 1, "d4: empty, strength +12"),
    ("down", 6, "The rim, below d1"),
    ("up", 1, "d1: rings, strength −18"),
  ] {
    for _ in 0..times { tab.press(key) }
    expect tab.texts(css("#cursor")) == [heard]
  }
}

test "a screen reader hears a tile of the rim by the square that it borders" {
  tab = open_page()
  tab.press_in(canvas(), "up")
  for (key, times, heard) in [
    ("left", 4, "The rim, left of a2"),
    ("up", 2, "The pillar"),
    ("up", 3, "The rim, left of a7"),
    ("up", 1, "The rim, top left corner"),
    ("right", 1, "The rim, above a7"),
    ("right", 7, "The rim, top right corner"),
    ("down", 1, "The rim, right of g7"),
    ("down", 7, "The rim, bottom right corner"),
    ("left", 1, "The rim, below g1"),
  ] {
    for _ in 0..times { tab.press(key) }
    expect tab.texts(css("#cursor")) == [heard]
  }
}
