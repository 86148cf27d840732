#!/usr/bin/env python3
"""Tries the built page in a Chromium that lets it down, in ways that a page test can't arrange."""
import functools, http.server, itertools, json, os, shutil, subprocess, tempfile, threading, time
import unittest

CHROMIUM = os.environ.get("CHROME") or os.environ.get("CHROME_PATH") or shutil.which("chromium")

# This is what a page sees after the browser has taken its canvas's memory away.
LOSE_CANVAS = """
    board.dispatchEvent(new Event("contextlost"));
    board.getContext("2d").reset();
    board.dispatchEvent(new Event("contextrestored"));
"""
COUNT_NOTES = "window.notes = 0; OscillatorNode.prototype.stop = () => { notes += 1 };"
# The list repeats the news of every turn, so it can't tell which one is on the board.
ALL_BUT_THE_TURNS = """
    [...document.querySelectorAll(".news, .inspector, dialog")].map(part => part.innerText).join()
"""
IS_DRAWN = """
    !window.isOld && window.board?.getContext("2d")
        .getImageData(board.width / 2, board.height / 2, 1, 1).data[3] == 255
"""


def save_game(text):
    """A script that saves a game between friends on Vasarely. A number is a post for the pillar."""
    square = lambda name: 9 * (8 - int(name[1])) + " abcdefg".index(name[0])
    moves = [{"pillar": int(word)} if word.isdigit()
             else {"step": [square(word), square(word[3:])]} for word in text.split()]
    saved = json.dumps({"choices": {"floor": "vasarely"}, "moves": moves})
    return f"sessionStorage.clear(); localStorage.game = {saved!r};"


class QuietHandler(http.server.SimpleHTTPRequestHandler):
    def log_message(self, *_):
        pass


class PageTest(unittest.TestCase):
    """Gives each test a browser of its own, and drives it by the DevTools protocol."""

    def setUp(self):
        profile = tempfile.TemporaryDirectory(ignore_cleanup_errors=True)
        self.addCleanup(profile.cleanup)
        flags = ["--headless", "--disable-gpu", "--remote-debugging-pipe"]
        if os.geteuid() == 0:
            flags.append("--no-sandbox")  # Chromium needs this to run as root.

        # Chromium reads the protocol from descriptor 3, and writes it to 4.
        self.browser = subprocess.Popen(
            ["sh", "-c", 'exec "$@" 3<&0 4>&1 >/dev/null 2>&1', "sh", CHROMIUM, *flags,
             f"--user-data-dir={profile.name}"],
            stdin=subprocess.PIPE, stdout=subprocess.PIPE)
        self.addCleanup(self.browser.communicate)
        self.ids = itertools.count(1)
        self.session = {}
        tab = self.call("Target.createTarget", url="about:blank")
        self.session = self.call("Target.attachToTarget", flatten=True, **tab)
        self.call("Page.enable")

    def call(self, method, **params):
        request = {"id": next(self.ids), "method": method, "params": params, **self.session}
        self.browser.stdin.write(json.dumps(request).encode() + b"\0")
        self.browser.stdin.flush()
        while True:
            reply = json.loads(bytes(iter(lambda: self.browser.stdout.read(1)[0], 0)))
            if reply.get("id") == request["id"]:
                self.assertNotIn("error", reply)
                return reply["result"]

    def evaluate(self, script):
        return self.call("Runtime.evaluate", expression=script)["result"].get("value")

    def expect_soon(self, condition, otherwise):
        deadline = time.monotonic() + 20
        while not condition():
            if time.monotonic() > deadline:
                self.fail(otherwise)
            time.sleep(0.05)

    def load(self):
        self.evaluate("window.isOld = true")
        self.call("Page.navigate", url=f"http://127.0.0.1:{server.server_port}/")
        self.expect_soon(lambda: self.evaluate(IS_DRAWN), "the board was never drawn")

    def picture(self):
        return self.evaluate("board.toDataURL()")


class Canvas(PageTest):
    def set_screen(self, width, pixel_ratio):
        self.call("Emulation.setDeviceMetricsOverride",
                  width=width, height=2000, deviceScaleFactor=pixel_ratio, mobile=False)

    def test_whatever_befalls_the_canvas_it_shows_what_a_fresh_page_would(self):
        # No ratio is 1, where Chromium hints a font, and keeps it so on the next screen.
        mishaps = {
            "lost": lambda: self.evaluate(LOSE_CANVAS),
            "resized": lambda: self.set_screen(500, 2),
            "zoomed": lambda: self.set_screen(300, 4),
            "moved to a sharper screen": lambda: self.set_screen(600, 3),
        }
        for name, mishap in mishaps.items():
            with self.subTest(name):
                self.set_screen(600, 2)
                mishap()
                self.load()
                fresh = self.picture()

                self.set_screen(600, 2)
                self.load()
                mishap()
                self.expect_soon(lambda: self.picture() == fresh, "the canvas is out of date")


class Sound(PageTest):
    def notes_for_a_move(self, fault):
        self.call("Page.addScriptToEvaluateOnNewDocument", source=COUNT_NOTES + fault)
        self.load()
        self.evaluate("board.focus()")
        for key in ["ArrowUp", "Enter", "ArrowUp", "Enter"]:
            for kind in ["keyDown", "keyUp"]:
                self.call("Input.dispatchKeyEvent", type=kind, key=key)

        shown = lambda: self.evaluate("document.body.innerText")
        self.expect_soon(lambda: "The page moved" in shown(), "the game didn't go on")
        self.assertNotIn("Something went wrong", shown())
        return self.evaluate("notes")

    def test_notes_reach_the_browser(self):
        self.assertGreaterEqual(self.notes_for_a_move(""), 2)

    def test_the_game_goes_on_without_user_activation(self):
        self.assertEqual(self.notes_for_a_move("delete Navigator.prototype.userActivation"), 0)

    def test_the_game_goes_on_if_sound_is_refused(self):
        self.assertEqual(self.notes_for_a_move("AudioContext = function () { throw Error() }"), 0)


class Marks(PageTest):
    """A page test's clock stands still while the page works, and it always has a worker."""

    LONG_GAME = """
        31 27 b1-c2 e7-e6 31 3 f1-e2 f6-f5 6 2 b2-a3 g7-g6 1 3 a1-a2 b7-a6 1 3 c2-b3 b6-a5 6 5 d1-c2
        e6-d5 9 12 a3-a4 f5-g4 13 12 d2-e3 d7-c6 13 12 c2-c3 g6-g5 13 12 c1-c2 d6-c5 13 12 a2-a3
        a7-b6 13 12 e3-d4 f7-e6 c3-b4 g4-g3 e1-d2 g3-g2 a4-b5 g5-g4 f2-f3 c5-c4 d2-d3 b6-c5 b5-b6
        g4-g3 b3-a4 c4-c3 e2-e3 c3-b2 g1-f2 c5-c4 f3-e4 a6-b5 e4-f5 c7-d6 f2-f3 c4-b3 f3-g4 b3-a2
        c2-b3 d5-c4 f5-f6 d6-d5 e3-e4 c4-c3 b4-c5 g3-f2 g4-f5 b5-c4 d4-e5 c3-c2 d3-d4 c4-c3 c5-d6
        c3-d2 a4-b5 a5-a4 b3-b4 d5-c4 b4-a5 c4-c3 e4-d5 a4-b3 d4-c5 e6-f6 f5-g6 f6-f5 d5-e6 f5-g4
        a3-b4 c6-d5 b5-a6 g4-f3 b4-b5 d5-d4 b5-c6 f3-e2 e5-f6 d4-d3 11 8 d6-c7
    """
    MARKED = "[...turns.querySelectorAll('li:has(.verdict)')].map(li => li.innerText).join()"
    TIME_TASKS = """
        window.longest = 0;
        new PerformanceObserver(found => {
            longest = Math.max(longest, ...found.getEntries().map(task => task.duration));
        }).observe({ type: "longtask" });
    """

    BREAK_WORKERS = """
        Worker = class extends Worker { constructor(_, options) { super("/missing.js", options) } };
    """

    def marks(self, fault):
        self.call("Page.addScriptToEvaluateOnNewDocument",
                  source=f"{save_game(self.LONG_GAME)} {self.TIME_TASKS} {fault}")
        self.load()
        self.expect_soon(lambda: self.evaluate(self.MARKED), "the marks never came")

        # In milliseconds. Loading the page takes up to 200 by itself.
        self.assertLess(self.evaluate("longest"), 1000)
        return self.evaluate(self.MARKED)

    def test_a_long_game_gets_the_same_marks_without_a_worker_and_the_page_never_freezes(self):
        self.assertEqual(self.marks(""), self.marks(self.BREAK_WORKERS))


class LargeText(PageTest):
    """A page test's default font is always 16 px."""

    WON_GAME = "d2-d3 d6-c5 d3-d4 d7-c6 d4-d5 b6-a5 d5-d6 a5-a4 d6-d7"
    GREAT_AMBUSH = """
        26 27 f2-e3 f7-e6 30 31 g1-f2 f6-g5 27 29 b2-a3 g5-g4 28 0 a1-a2 b6-b5 3 5 a3-b4 a7-b6 a2-b3
        b7-c6 f1-g2 c6-d5 b4-a5 b5-b4 c1-b2 d5-e4 g2-f3 e6-f5 d1-c2 g7-g6 e3-f4 e4-e3 c2-c3 f5-e4
        b1-c2 d6-e5 c2-d3 e3-e2 b3-c4 e5-d4 f2-g3 b4-b3 f4-g5 c7-d6 g5-f6 b6-b5 c3-b4 d7-e6 b2-a3
        e6-f5 a5-b6 d6-c5 e1-f2 b3-b2 g3-f4 e4-e3 f3-e4 e7-e6 d2-c3 g4-f3 f4-e5 f5-g4 c4-d5 g4-g3 2
    """

    def box(self, selector):
        return json.loads(self.evaluate(
            f"JSON.stringify(document.querySelector({selector!r}).getBoundingClientRect())"))

    def test_with_a_24_px_font_the_banner_is_in_view_and_clear_of_the_squares_and_the_pillar(self):
        self.call("Page.setFontSizes", fontSizes={"standard": 24})
        self.call("Emulation.setDeviceMetricsOverride",
                  width=1280, height=800, deviceScaleFactor=1, mobile=False)
        for moves, is_pillar_on_top in [(self.WON_GAME, False), (self.GREAT_AMBUSH, True)]:
            with self.subTest(is_pillar_on_top=is_pillar_on_top):
                self.call("Page.addScriptToEvaluateOnNewDocument", source=save_game(moves))
                self.load()
                board, banner = self.box("#board"), self.box(".ending")
                for box in [board, banner]:
                    self.assertGreaterEqual(min(box["top"], box["left"]), 0)
                    self.assertLessEqual(box["bottom"], 800)
                    self.assertLessEqual(box["right"], self.box("aside")["left"])

                to_squares = board["height"] * 1.6 / 10.2
                if is_pillar_on_top:
                    self.assertGreaterEqual(banner["top"], board["bottom"] - to_squares)
                else:
                    self.assertLessEqual(banner["bottom"], board["top"] + to_squares)


class Keyboards(PageTest):
    """A page test's keyboard is always an American one."""

    ALT, CTRL, META, SHIFT = 1, 2, 4, 8

    # What each keyboard types in these places.
    PLACES = "QWERTYUIOPASDFGHJKLZXCVBNM"
    LATIN = {
        "American": "qwertyuiopasdfghjklzxcvbnm",
        "Dvorak": "',.pyfgcrlaoeuidhtn;qjkxbm",
        "Turkish F": "fgğıodrnhpuieaütkmljövcçzs",
        "Bépo": "bépoè^vdljauie,ctsràyx.k’q",
        "Polish, with AltGr down": "πœę©ß←↓→óþąśðæŋ’ə…łżźć„”ńµ",
    }
    OTHER = {
        "Russian": "йцукенгшщзфывапролдячсмить",
        "Russian, with Caps Lock on": "ЙЦУКЕНГШЩЗФЫВАПРОЛДЯЧСМИТЬ",
        "Greek": ";ςερτυθιοπασδφγηξκλζχψωβνμ",
        "Hebrew": "/'קראטוןםפשדגכעיחלךזסבהנמצ",
        "Korean": "ㅂㅈㄷㄱㅅㅛㅕㅑㅐㅔㅁㄴㅇㄹㅎㅗㅓㅏㅣㅋㅌㅊㅍㅠㅜㅡ",
        "Thai": "ๆไำพะัีรนยฟหกดเ้่าสผปแอิืท",  # Four of the six are marks, and not letters.
    }

    def setUp(self):
        super().setUp()
        self.play_two_moves()

    def play_two_moves(self):
        self.load()
        self.press("n", "KeyN")
        for label in ["A friend", "Start"]:
            self.evaluate(f"[...document.querySelectorAll('button')]"
                          f".find(button => button.innerText == '{label}').click()")

        # This plays d2-d3 d6-d5.
        self.evaluate("board.focus()")
        for key in "Up Enter Up Enter Up Up Up Enter Down Enter".split():
            name = key if key == "Enter" else f"Arrow{key}"
            self.press(name, name)
        self.expect_shown("Crosses moved d6 to d5.")
        self.evaluate("addEventListener('keydown', event => { window.pressed = event }, true)")

    def press(self, key, code, modifiers=0, repeats=0):
        send = functools.partial(
            self.call, "Input.dispatchKeyEvent", key=key, code=code, modifiers=modifiers)
        for count in range(1 + repeats):
            send(type="keyDown", autoRepeat=count > 0)
        send(type="keyUp")
        self.call("Runtime.evaluate", expression="new Promise(requestAnimationFrame)",
                  awaitPromise=True)

    def expect_shown(self, text):
        self.expect_soon(lambda: text in self.evaluate(ALL_BUT_THE_TURNS),
                         f"the page doesn't say {text!r}")

    def test_in_russian_the_key_in_the_place_of_u_takes_back_one_move(self):
        self.press("г", "KeyU", repeats=3)
        self.expect_shown("Rings moved d2 to d3.")

    def test_in_russian_the_browser_keeps_its_shortcuts(self):
        for modifier in [self.CTRL, self.META, self.ALT, self.CTRL | self.SHIFT]:
            self.press("г", "KeyU", modifier)
            self.assertIs(self.evaluate("pressed.defaultPrevented"), False)
            self.expect_shown("Crosses moved d6 to d5.")

    def test_dvorak_goes_by_the_letter(self):
        self.press("g", "KeyU")
        self.expect_shown("Crosses moved d6 to d5.")
        self.press("u", "KeyF")
        self.expect_shown("Rings moved d2 to d3.")

    def test_on_turkish_f_the_key_in_the_place_of_b_strips_the_background_while_held(self):
        for kind, has_floor in [("keyDown", False), ("keyUp", True)]:
            self.call("Input.dispatchKeyEvent", type=kind, key="ç", code="KeyB")
            self.expect_soon(lambda: self.evaluate(IS_DRAWN) is has_floor, f"{kind} did nothing")

    def test_each_keyboard_runs_a_shortcut_once_and_from_just_the_right_key(self):
        answers = {"J": "Looking back: turn 1 of 2.", "K": "Rings to move.",
                   "S": "Judge it by eye.", "H": "Try ", "U": "Rings moved d2", "N": "Set up"}
        for name, keys in (self.LATIN | self.OTHER).items():
            with self.subTest(name):
                self.evaluate("localStorage.clear()")
                self.play_two_moves()
                shortcuts = {}
                for key, place in zip(keys, self.PLACES, strict=True):
                    letter = key.upper() if name in self.LATIN else place
                    if letter in answers:
                        shortcuts[letter] = (key, f"Key{place}")
                    else:
                        self.press(key, f"Key{place}")
                        self.assertIs(self.evaluate("pressed.defaultPrevented"), False, key)

                for letter, answer in answers.items():
                    if letter in shortcuts:
                        self.press(*shortcuts[letter], repeats=1)
                        self.expect_shown(answer)


if __name__ == "__main__":
    handler = functools.partial(QuietHandler, directory=os.environ["SITE"])
    server = http.server.ThreadingHTTPServer(("127.0.0.1", 0), handler)
    threading.Thread(target=server.serve_forever, daemon=True).start()
    unittest.main()
