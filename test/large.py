#!/usr/bin/env python3
"""Runs every command of the built program, $PROGRAM, on thirty years of dreams and on huge entries.

Each quotation that it prints is looked up in the entries of its date. It also pastes in a dream of
very many paragraphs, each of which has to be appended or printed back. Each journal is visited with
no rulings, and with two thousand, and then has a word fixed. Last, dreams that a journal already has
are piped in again, with a key pressed after every word.
"""
import collections, datetime, itertools, json, os, random, re, subprocess, time

TODAY = datetime.date(2027, 1, 6)
COMMANDS = "swim swim swim map town streets n se look land more journal".split()
rng = random.Random(1)
syllables = [c + v for c in "bdfklmnprtvz" for v in "aeiou"]
vocabulary = ["".join(s) for s in rng.sample(list(itertools.product(syllables, repeat=3)), 8000)]
weights = list(itertools.accumulate(1 / (rank + 10) for rank in range(len(vocabulary))))


def sentence():
    return "The " + " the ".join(rng.choices(vocabulary, cum_weights=weights, k=6)) + "."


def sitting(label, name, typed, exit_code=0):
    """Types into one timed run on the journal in the folder `name`, and returns what's printed."""
    started = time.monotonic()
    ended = subprocess.run(
        [os.environ["PROGRAM"], "--journal", name, "--today", str(TODAY)],
        input=typed, capture_output=True, text=True, timeout=120,
    )
    print(f"{label}: {time.monotonic() - started:.1f} s")
    assert ended.returncode == exit_code, (ended.returncode, ended.stderr)
    return ended.stdout


def saved_journal(name):
    with open(f"{name}/journal.json") as file:
        return json.load(file)


def visit(name, dreams, rulings=()):
    os.mkdir(name, 0o700)
    entries = [{"number": n, "date": str(d), "text": t} for n, (d, t) in enumerate(dreams, 1)]
    with open(f"{name}/journal.json", "w") as file:
        json.dump({"entries": entries, "next_number": len(entries) + 1, "rulings": rulings}, file)

    ruled = ["name hm", "restore hm", "banish oh", "join hm to oh my", "swim to oh my", "rulings"]
    lines = ["today: Hm, oh my.", "", *COMMANDS, *ruled, f"delete {len(entries) + 1}", "yes", "wake"]
    printed = sitting(name, name, "\n".join(lines))

    written = collections.defaultdict(list)
    for date, text in dreams:
        written[f"{date.day} {date:%B %Y}"].append(text)
    quotations = re.findall(r"“…?(.*?)…?” \((.*?)\)", " ".join(printed.split()))
    assert len(quotations) == printed.count("“") > 5
    for phrase, date in quotations:
        assert any(phrase in text for text in written[date]), (phrase, date)
    assert "is deleted." in printed and "have drifted together." in " ".join(printed.split())
    assert printed.count("Ruling saved") == 3 and printed.count("A ruling goes with it") == 2
    saved = saved_journal(name)
    assert saved["entries"] == entries and saved["rulings"] == list(rulings)


def rulings_for(text):
    """A thousand named phrases, five hundred banished words, and a chain of five hundred joins."""
    phrases = list(dict.fromkeys(re.findall(r"\w+ the \w+", text)))
    words = rng.sample(list(dict.fromkeys(re.findall(r"\w{6}", text))), 1001)
    return (
        [{"name": phrase} for phrase in rng.sample(phrases, 1000)]
        + [{"banish": word} for word in words[:500]]
        + [{"join": [a, b]} for a, b in zip(words[500:], words[501:])]
    )


def paste(paragraphs, appended):
    lines = ["2027-01-03: " + "\n\n".join(paragraphs), "", *["append"] * appended]
    printed = sitting("paste", "paste", "\n".join(lines), exit_code=1)

    entries = saved_journal("paste")["entries"]
    text = "\n\n".join(paragraphs[:appended + 1])
    assert entries == [{"number": 1, "date": "2027-01-03", "text": text}]
    printed_back = printed.split("This dream wasn't saved:")[1:]
    unwrapped = [" ".join(dream.replace("|", "").split()) for dream in printed_back]
    assert unwrapped == paragraphs[appended + 1:]


def fix(name, number):
    """Fixes each "the" of one entry, in a journal that has been visited."""
    expected = saved_journal(name)
    entry = expected["entries"][number - 1]
    entry["text"], places = re.subn(r"\bthe\b", "all of the old", entry["text"])
    text = " ".join(entry["text"] for entry in expected["entries"])
    expected["rulings"] = [r for r in expected["rulings"] if "name" not in r or r["name"] in text]

    printed = sitting(f"fix {number} in {name}", name, f"fix {number} the to all of the old")

    assert f"Fix saved: {places:,} places changed." in printed
    assert saved_journal(name) == expected


def pipe_again(name, dreams):
    """Pipes in the first dreams of a journal that has been visited."""
    expected = saved_journal(name)
    typed = "\n\n".join(f"{date}: {text}" for date, text in dreams).replace(" ", "\x1b[1;5D ")
    printed = sitting(f"{name} again", name, typed)

    assert re.findall(r"already in entry (\d+),", printed) == [str(n + 1) for n in range(len(dreams))]
    assert printed.count("Key codes were left out") == len(dreams)
    assert saved_journal(name) == expected


def days_ago(days):
    return TODAY - datetime.timedelta(days)


decades = [(days_ago(n), " ".join(sentence() for _ in range(5))) for n in range(11000)]
visit("decades", decades)
essay = " ".join(sentence() for _ in range(1000))
visit("essays", [(days_ago(1), essay), (days_ago(0), essay)])
paste([sentence(), essay, *(sentence() for _ in range(20000))], appended=100)
visit("ruled-decades", decades, rulings_for(" ".join(text for _, text in decades)))
visit("ruled-essays", [(days_ago(1), essay), (days_ago(0), essay)], rulings_for(essay))
fix("ruled-decades", 11000)
fix("ruled-essays", 1)
fix("ruled-essays", 2)  # This parts the words of every named phrase.
pipe_again("decades", decades[:10])
pipe_again("essays", [(days_ago(1), essay), (days_ago(0), essay)])
