#!/usr/bin/env python3
"""Runs the built program on a large suite, and on files made to exhaust its time or its stack."""
import collections
import json
import os
import subprocess
import time


def check(name, files, **expected):
    os.mkdir(name)
    for path, text in files.items():
        with open(f"{name}/{path}", "w", errors="surrogateescape") as file:
            file.write(text)
    settings = ["--settings", f"{name}/ours.conf"] if "ours.conf" in files else []
    start = time.monotonic()
    run = subprocess.run([os.environ["PROGRAM"], "--json", name, *settings], capture_output=True, timeout=120)
    verdicts = collections.Counter(json.loads(line)["verdict"] for line in run.stdout.splitlines())
    print(f"{name}: {time.monotonic() - start:.1f} s", flush=True)
    assert verdicts == expected, (name, verdicts, run.stderr)
    assert run.returncode == (0 if list(expected) == ["effective"] else 1), (name, run.returncode)


def check_body(name, body, verdict):
    source = "def test_a():\n" + "".join(f" {line}\n" for line in body.split("\n"))
    check(name, {"test_a.py": source}, **{verdict: 1})


def tests(count):
    return "from checks import check\n" + "".join(
        f"def test_a{n}():\n check(f({n}))\ndef test_b{n}():\n if g():\n  check(f({n}))\n"
        for n in range(count // 2)
    )


helper = {"checks.py": "def check(a):\n assert a == 1\n"}
check(
    "many_files",
    helper | {f"test_{n}.py": tests(50) for n in range(2000)},
    effective=50_000,
    suspect=50_000,
)
check("one_file", helper | {"test_a.py": tests(100_000)}, effective=50_000, suspect=50_000)
check("not_utf8", {"test_a.py": "# \udcff\ndef test_a(): assert f('\udce9')"}, effective=1)
check(
    "import_chain",
    {f"test_{n}.py": f"import test_{n + 1}\ndef test_a(): assert f()" for n in range(600)},
    effective=400,
    not_understood=200,
)

check_body("long_test", "assert f()\n" * 100_000, "effective")
check_body("long_sum", "assert f()" + " + a" * 100_000, "effective")
check_body("long_or", "assert a" + " or f()" * 100_000, "effective")
check_body("long_elif", "if a: pass\n" + "elif f(): pass\n" * 100, "suspect")
check_body("brackets", "assert " + "(" * 100_000 + "a" + ")" * 100_000, "not_understood")
check_body("indents", "".join(" " * n + "if a:\n" for n in range(3000)), "not_understood")
check_body("branches", "if f(): g()\n" * 1000 + "assert f()", "not_understood")
close = "def close(x, y):\n if x == y: return True\n return abs(x - y) < 0.001\n"
check_body("many_answers", close + "assert close(f(), 1)\n" * 100_000, "effective")
check_body("many_repeats", "if a: g()\n" * 100_000 + "assert f()", "effective")
check_body("asked_first", "r = f()\nif not r.ok: g(r)\nassert r.ok\n" * 30_000, "effective")
check_body("long_answer", close + "ok = True\n" + "ok = ok and not close(f(), 1)\n" * 100_000, "suspect")
always = "def always(x):\n if x: return True\n return True\n"
check_body("idle_answers", always + "assert always(f())\n" * 100_000 + "assert f()", "not_understood")
check_body("long_comparison", "a = [1]\nfor n in range(19): a += a\nwhile True: a == a", "not_understood")
table = "{" + "".join(f"Size.S{n}: {n}, " for n in range(100_000)) + "}"
check_body("long_table", f"for a, b in {table}.items(): assert f(a) == b", "effective")
nested = "".join(f"def test_{n}(): assert f()\ntest_{n}()\n" for n in range(100_000))
check_body("local_helpers", nested, "effective")
check_body("forever", "while True: a = [f()]", "not_understood")
check_body("doubling_text", "a = 'x'\nwhile True: a = a + a", "not_understood")
check_body("doubling_list", "a = [1]\nwhile True: a += a", "not_understood")
check_body("growing_name", "a = f()\nwhile True: a = a.next", "not_understood")
check_body("growing_blur", "a = [1]\nwhile True: a.insert(0, a)", "not_understood")
check_body("growing_copy", "a = [1]\nwhile True:\n a.append(1)\n a.extend([1])", "not_understood")
check_body("recursion", "def a(): return " + "[" * 150 + "a()" + "]" * 150 + "\na()", "not_understood")
check_body("deep_try", "def a():\n try: a()\n finally: pass\na()", "not_understood")
check_body("holds_itself", "a = []\na.append(a)\ntry: f()\nexcept a: pass\nassert a", "not_understood")

helpers = "".join(f"def check_{n}(a): assert a\n" for n in range(500))
check(
    "shared_helpers",
    {"checks.py": helpers, "conftest.py": "@fixture\ndef db(): return Mock()"}
    | {
        f"test_{n}.py": f"from checks import check_{n % 500}\ndef test_a(): check_{n % 500}(f())"
        for n in range(2000)
    },
    effective=2000,
)
check_body("long_sort", f"for a, b in sorted({table}.items()): assert f(a) == b", "effective")
check_body("long_text", "for a in '" + "x" * 1_000_000 + "': pass\nassert f()", "effective")
long_list, lengths = f"a = {list(range(100_000))}\n", "b = len(a)\n" * 1000
check_body("long_seen_list", long_list + "g(a)\n" + lengths + "assert f()", "effective")
check_body("many_lengths", long_list + lengths + "assert f()", "effective")
check_body("many_lookups", long_list + "b = a[f()]\n" * 1000 + "assert f()", "effective")
check_body("many_patches", "shop.a = Mock()\nb = cart.total\n" * 1000 + "assert f()", "effective")
optional = "".join(f"try:\n import a{n}\n b{n} = True\nexcept ImportError:\n b{n} = False\n" for n in range(1000))
check("many_optional_imports", {"test_a.py": optional + "def test_a(): assert f()"}, effective=1)
marked = "".join(f"@pytest.mark.slow\ndef test_{n}(a=1): assert f(a)\n" for n in range(100_000))
check("many_headers", {"test_a.py": "import pytest\n" + marked}, effective=100_000)
denials = "".join(f"if a and b{n}: return\n" for n in range(20_000))
check_body("many_denials", denials + "assert a", "not_understood")
check_body("many_dooms", "if not a: g()\nif b: return\n" + "assert a\n" * 20_000, "suspect")
check_body("many_puts", "a = {}\n" + "a[f()] = 1\n" * 1000 + "assert g(a)", "effective")
check_body("growing_join", "a = [1]\nwhile True: a += f()", "not_understood")
check_body("doubling_join", "a = [1] + f()\nwhile True: a = a + a", "not_understood")
check_body("doubling_product", "a = [1]\nwhile True: a *= 2", "not_understood")
check_body("doubling_unlisted", "a = range(999)\nwhile True: a = sorted(a + a)[1:]", "not_understood")
check_body("growing_views", "a = {1: 2}\nwhile True: a[1] = zip(a.keys())", "not_understood")
check_body("endless_list", "a = [1]\nfor b in a: a.append(b)", "not_understood")
check_body("waiting_extend", "a = []\nwhile f(): a.extend(g())", "suspect")
check_body("waiting_insert", "a = []\nwhile f(): a.insert(0, g())", "suspect")
check_body("many_own_changes", "a = []\nb = f()\n" + "a.append(b.total)\nb = b + 1\n" * 1000 + "assert b", "effective")
check_body("many_late_presets", "m = Mock()\ng(m)\n" + "".join(f"m.a{n} = [{n}]\n" for n in range(20_000)) + "assert m.a0", "suspect")
check_body("deep_raises", "assert_raises(A, " + "assert_raises, A, " * 10_000 + "f)", "not_understood")
cases = "".join(f"@pytest.mark.parametrize('a', {c}({n}))\ndef test_{c}{n}(a): assert f(a)\n" for n in range(10_000) for c in ["load", "cases"])
check("many_cases", {"test_a.py": "def cases(n): return [1][n:]\n" + cases}, effective=10_001, never_run=9_999)
fixtures = "".join(f"@fixture\ndef db{n}(db{n + 1}): yield\n" for n in range(500))
check(
    "many_fixtures",
    {"conftest.py": fixtures + "@fixture\ndef db500(): skip()\n@fixture(autouse=True)\ndef app(db0): pass"}
    | {f"test_{n}.py": "def test_a(): assert f()" for n in range(2000)},
    not_understood=2000,
)
check(
    "many_accepted_skips",
    {"conftest.py": fixtures + "@fixture\ndef db500(): f() or skip()\n@fixture(autouse=True)\ndef app(db0): pass"}
    | {f"test_{n}.py": "def test_a(db0): assert f()\ndef test_b(): pass" for n in range(2000)}
    | {"ours.conf": "accepted_skips = db500"},
    effective=2000,
    suspect=2000,
)
check(
    "many_sure_skips",
    {"conftest.py": fixtures + "@fixture\ndef db500(): skip()"}
    | {f"test_{n}.py": "def test_a(db0): assert f()\ndef test_b(): pass" for n in range(2000)}
    | {"ours.conf": "accepted_skips = db500"},
    not_understood=2000,
    suspect=2000,
)
check(
    "many_shared_skips",
    {"conftest.py": fixtures + "importorskip('numpy')"}
    | {f"test_{n}.py": "def test_a(): assert f()" for n in range(2000)},
    suspect=2000,
)
setting = "".join(f"@fixture\ndef db{n}():\n global A{n}\n A{n} = f(ROWS)\n yield\nA{n} = None\n" for n in range(100))
readers = "".join(f"def test_{n}(): assert A{n % 100}.total == len(ROWS)\n" for n in range(100_000))
check("many_globals", {"test_a.py": "ROWS = [1]\n" + setting + readers}, effective=100_000)
check_body("many_callbacks", "a = []\n" + "@on_error\ndef b(*c): a.append(c)\n" * 20_000 + "assert a == []", "effective")
check_body("many_replacements", "a.b = Mock()\n" + "f()\nc = a.b\n" * 50_000 + "assert c", "effective")
check_body("many_setters", "try:\n" + " a.b = 1\n" * 500 + "except KeyError: raise\nassert f()", "effective")


def classes(count, size):
    setup = " def setUp(self):\n  self.db = Mock()\n  self.open()\n"
    methods = "".join(
        f" def test_a{n}(self):\n  self.check(f({n}))\n def test_b{n}(self):\n  if g():\n   self.check(f({n}))\n"
        for n in range(size // 2)
    )
    return "import base\n" + "".join(
        f"@pytest.mark.slow\nclass A{n}(base.Base, web.Mixin):\n{setup}{methods}" for n in range(count)
    )


base = {
    "base.py": "class Base(unittest.TestCase):\n @classmethod\n def setUpClass(cls): cls.rate = 1\n"
    " def check(self, a):\n  self.assertEqual(a, self.rate)\n"
}
half_sound = dict(effective=50_000, suspect=50_000)
check("many_files_of_classes", base | {f"test_{n}.py": classes(5, 10) for n in range(2000)}, **half_sound)
check("many_classes", base | {"test_a.py": classes(50_000, 2)}, **half_sound)
check("one_class", base | {"test_a.py": classes(1, 100_000)}, **half_sound)
shared = "class Base:\n" + "".join(f" def test_{n}(self): assert f()\n" for n in range(100))
heirs = "".join(f"class Test{n}(Base): pass\n" for n in range(1000))
check("many_heirs", {"test_a.py": shared + heirs}, effective=100)


def lineage(count, bases, body):
    first = "class Test0:\n def test_a(self): assert f()\nclass Test1(Test0): pass\n"
    return {"test_a.py": first + "".join(f"class Test{n}({bases(n)}):{body}\n" for n in range(2, count))}


check("long_lineage", lineage(1000, lambda n: f"Test{n - 1}", " pass"), effective=1)
check("diamonds", lineage(500, lambda n: f"Test{n - 1}, Test{n - 2}", " pass"), effective=1)
check("endless_lineage", lineage(100_000, lambda n: f"Test{n - 1}", " pass"), not_understood=1)
calls_up = "\n def test_a(self): super().test_a()"
check("many_overrides", lineage(100, lambda n: f"Test{n - 1}", calls_up), effective=99)
nest = "".join(" " * n + "class TestA:\n" for n in range(3000)) + " " * 3000 + "def test_a(self): assert f()"
check("nested_classes", {"test_a.py": nest}, not_understood=1)
odd = "".join(f"class Test{n}(make({n})):\n test_b = lambda: 1\n def test_a(self): assert f()\n" for n in range(5000))
check("odd_classes", {"test_a.py": odd}, effective=5000)
