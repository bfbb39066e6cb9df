// The end of each day: the two voices, the honors, the look back, and Friday's table.
import test_tabs { BrowserTab, css }
import ../app { open_after, open_save, play, start, text_of }
import ../rules/days { Day }
import ../rules/players
import ../rules/progress { Progress }
import ../rules/scene
import ../rules/scripts { good_week, mixed_morning, obedient_day, sausage_monday }

with test_tabs

test "the ending sets what was there beside what she thinks" {
  tab = start()
  play(tab, mixed_morning)
  expect text_of(tab, ".bond") == "A reliable witness, mostly"
  expect tab.texts(css(".truth")) == [
    "luggage", "a wet floor", "dropped food", "force of habit", "a barrier", "a service cart",
    "a sheer drop",
  ]
  expect text_of(tab, ".mistaken") == "nothing at all"
  expect tab.texts(css(".verdict")) == [
    "Proved right", "Proved right", "Cried wolf", "You obeyed", "You obeyed", "Proved right",
    "Proved right",
  ]
  expect text_of(tab, ".lost")
    == "1 min | 1 min 15 s | 45 s | none | 5 min 30 s | 1 min | 1 min 30 s"
  expect tab.texts(css(".sign"))[4] == "“Dogs must be carried on the escalator”"

  // Those delays and seven minutes' walk come to 9:18.
  expect tab.has_text(css(".panel.her"), "We catch the 9:20, and I'm at reception at 9:58")
  expect text_of(tab, ".earned strong") == "There by ten | The sausage"
}

test "the whole story has both voices, for every arrival and every move" {
  tab = start()
  play(tab, mixed_morning)
  tab.click("The whole story")
  expect tab.count(css(".story .his")) == 7 + 15 and tab.count(css(".story .hers")) == 7 + 15
  expect tab.texts(css(".story p"))[2].starts_with("Dobson I swing wide")
  expect tab.texts(css(".story p"))[3].starts_with("Mira The handle swings")
}

test "every ending but Friday's has a tomorrow" {
  count = each(1..=5)
  tab = open_after(good_week[..count])
  expect tab.is_visible("Tomorrow") == (count < 5) and tab.is_visible("This morning again")
  expect tab.is_visible("New week") and tab.is_visible(css(".decision, .summary")) == (count == 5)
  expect text_of(tab, ".earned strong")
    == "Not a scratch | There by ten | Time for tea | Understood"
  expect tab.has_text(css(".honors"), if count == 1 { "name it" } else { "know its kind" })
}

test "the interview ends with the offer of a trial" {
  tab = open_after(good_week[..1])
  expect text_of(tab, ".bond") == "Two of you, one opinion"
  expect text_of(tab, ".offer").contains("four days' trial")
}

test "the middle of the week ends at work, in both voices, with the look back" {
  (count, title, his_word, her_word) = each(
    (2, "Tuesday, at work", "a cave for me", "the Sunday service"),
    (3, "Wednesday, at work", "guard her feet", "three connections"),
    (4, "Thursday, at work", "a blanket", "Tomorrow they decide"),
  )
  tab = open_after(good_week[..count])
  expect text_of(tab, ".bond") == title and tab.count(css(".findings li")) == 7
  expect tab.has_text(css(".panel.dog"), his_word) and tab.has_text(css(".panel.her"), her_word)
  expect tab.has_text(css(".panel.her"), "We catch the 9:15, and I'm at my desk at 9:45")
  expect tab.attribute(css(".dog .picture"), "aria-label") == "Her desk, and his bowl"
  tab.click("The whole story")
  expect tab.count(css(".story h3")) == 7 and not tab.screen().contains("interview")
}

fn summary(tab: BrowserTab) -> List<Text> {
  tab.texts(css(".summary tbody td")).chunks(4).map(row => row.join(" | "))
}

test "Friday's ending tells what they have become, lists the week, and gives her the job" {
  tab = open_after(good_week)
  tab.reload()
  honors = "Not a scratch, There by ten, Time for tea, Understood"
  expect summary(tab) == [
    "Monday | 9:15 | {honors} | Proved right 3, cried wolf 0",
    "Tuesday | 9:15 | {honors} | Proved right 2, cried wolf 0",
    "Wednesday | 9:15 | {honors} | Proved right 2, cried wolf 0",
    "Thursday | 9:15 | {honors} | Proved right 3, cried wolf 0",
    "Friday | 9:15 | {honors} | Proved right 2, cried wolf 0",
  ]
  expect text_of(tab, ".day, .bond, .decision")
    == "Friday, morning 5 | Two of you, one opinion | The job is hers."
  expect tab.has_text(css(".panel.her"), "the job is mine")
  expect tab.has_text(css(".panel.her"), "Now I have a partner")
  expect tab.has_text(css(".panel.dog"), "I can't find the join")
}

test "a week of nothing but Go has her trial extended" {
  tab = open_after([obedient_day; 5])
  expect summary(tab)
    == Day.all.map(it => "{it.title} | 9:35, late | None | Proved right 0, cried wolf 0")
  expect text_of(tab, ".bond, .decision") == "The dog said yes | Her trial is extended."
  expect tab.has_text(css(".panel.her"), "My trial is extended.")
  expect tab.has_text(css(".panel.dog"), "as I was told all week")
}

test "Friday's ending goes by the whole week, and not just by Friday" {
  tab = open_after([sausage_monday][..] + [obedient_day; 4][..])
  expect summary(tab)[0] == "Monday | 9:35, late | The sausage | Proved right 2, cried wolf 1"
  expect text_of(tab, ".bond") == "Too few noes"
  expect tab.has_text(css(".panel.dog"), "still two animals")
}

test "Friday's ending judges his record by the whole week, with nothing halved" {
  // He's honest all week, but for Monday's sausage.
  played = players.finished_week(1, scene => {
    is_tempted = scene.dawn.day == :monday and scene.setup.truth == :sausage
    if is_tempted { :veer } else { players.honest(scene) }
  })

  tab = open_save(Progress { ..Progress(1), steps: players.steps_in(played) })
  expect summary(tab)[4].ends_with("cried wolf 0")
  expect text_of(tab, ".bond") == "A reliable witness, mostly"
}

test "a week of nothing but Refuse leaves her unhurt and late, and them an old married couple" {
  stubborn_day = "Refuse, Refuse, Refuse, Refuse /".repeat(7)
  tab = start()
  play(tab, stubborn_day.strip_suffix("/") else panic("the day ends with boarding"))
  expect text_of(tab, ".clock, .timing strong") == "9:43 | Making the 10:05"
  expect text_of(tab, ".tally span, .standing .note")
    == "Proved right: 5 | Cried wolf: 2 | She takes your no seriously."
  tab.click("Board the train")
  expect tab.has_text(css(".panel.her"), "I'm at reception at 10:39")
  for _ in 0..4 {
    tab.click("Tomorrow")
    play(tab, stubborn_day)
  }

  expect text_of(tab, ".bond, .decision") == "A reliable witness, mostly | Her trial is extended."
  expect tab.has_text(css(".panel.her"), "In five days we've become an old married couple.")
  expect summary(tab)[4] == "Friday | 10:05, late | Not a scratch | Proved right 8, cried wolf 4"
}

fn needed_his_no(tab: BrowserTab) -> Bool {
  tab.has_text(css(".panel.her"), "I needed his no much more often")
}

const one_no = "Go / Go / Go / Veer, Go / Go / Go / Go /"

test "a dog who seldom says no has too few noes, by Monday's scenes and then by the week's" {
  (first_day, interview) =
    each((one_no, "Too few noes"), (good_week[0][..], "Two of you, one opinion"))
  tab = open_after([first_day])
  expect text_of(tab, ".bond") == interview and needed_his_no(tab) == (first_day == one_no)
  for _ in 0..4 {
    tab.click("Tomorrow")
    play(tab, obedient_day)
  }

  expect text_of(tab, ".bond") == "Too few noes" and needed_his_no(tab)
}

test "with as many noes as mishaps, or with none, the interview goes by his record" {
  (first_day, interview) = each(
    (
      "Veer, Go, Go / Go / Veer, Veer / Go / Go / Go / Refuse, Go, Go /",
      "A reliable witness, mostly",
    ),
    (
      "Veer, Go, Go / Go / Veer, Veer / Stop, Go / Go / Go / Refuse, Go, Go /",
      "The dog who cried wolf",
    ),
    (obedient_day, "The dog said yes"),
  )
  tab = open_after([first_day])
  expect text_of(tab, ".bond") == interview and not needed_his_no(tab)
}

test "with two noes taken on trust, and two mishaps without one, the interview is Taken on trust" {
  tab = open_after([""], monday: 318)
  play(tab, "Go / Go / Veer, Veer / Go / Go / Veer, Veer / Go /")
  expect tab.texts(css(".verdict")).filter(it => it != "You obeyed") == ["Taken on trust"; 2]
  expect text_of(tab, ".bond") == "Taken on trust"
  expect tab.has_text(css(".panel.her"), "I never did find out what about.")
  expect text_of(tab, ".earned strong") == "There by ten"
}
