// Mira's words.
import ../rules/beats { Move }
import ../rules/days { Day }
import ../rules/notices { Announcement }
import ../rules/station { Nature, Place, Sound, Thing }

pub table memory(place: Place, day: Day) -> Str {
  :forecourt   | :monday    => "Nine o'clock, and an interview at ten. Forty paces from the bus stop to the doors. I've known this station for twelve years, and this dog for three weeks."
  :forecourt   | :tuesday   => "The first day of my trial, and I'm due at ten. The bus is half a minute behind. Forty paces to the doors, in shoes that I bought last night."
  :forecourt   | :wednesday => "Wednesday, and the bus is a full minute late. I notice these things professionally now. He has us aimed at the doors before I ask."
  :forecourt   | :thursday  => "Thursday. We're off the bus ninety seconds down, and I mean to write to somebody about it. The curb, the bollard, and then open paving."
  :forecourt   | :friday    => "Friday, and today they decide. The bus has cost us two minutes already. I take a breath, and then I take up the handle."
  :ticket_hall | :monday    => "The echo opens out: the ticket hall. Machines on the left, and the wide gate dead ahead. My ticket's already in my glove."
  :ticket_hall | :tuesday   => "In through the doors, and every sound goes up to the roof. I have a weekly ticket now, which felt like tempting fate."
  :ticket_hall | :wednesday => "The ticket hall. The third machine has been beeping to itself since Monday, and I steer by it."
  :ticket_hall | :thursday  => "Tiles underfoot, so this is the ticket hall. The man at the wide gate has started saying good morning to the dog."
  :ticket_hall | :friday    => "Past the machines, on the last day that my ticket is good for. I would very much like to need another."
  :concourse   | :monday    => "The concourse, where they sell breakfast. Sixty paces, and on every practice run his nose has had views on all of them."
  :concourse   | :tuesday   => "Coffee on the left, and pastry on the right: the concourse. I gave him a bigger breakfast, for what that's worth."
  :concourse   | :wednesday => "Across the concourse, with the stalls going by like stations. I can feel him reading every menu."
  :concourse   | :thursday  => "The concourse again. I had no time for toast, so this morning there are two of us to keep in line."
  :concourse   | :friday    => "Sixty paces of other people's breakfasts. It's Friday, and the whole concourse is talking a little louder."
  :fork        | :monday    => "Under the departure board, where the tunnels part. We've rehearsed the left one eleven times, and he's very proud of it."
  :fork        | :tuesday   => "The departure board ticks overhead, and the tunnels part. One morning won't have undone eleven rehearsals."
  :fork        | :wednesday => "Two drafts, one on each cheek: this is the fork. The left is the one that he was taught, and he hasn't forgotten."
  :fork        | :thursday  => "The crowd divides round us, so we're at the fork. I've spent two days on other people's connections, and here is mine."
  :fork        | :friday    => "The fork, for the fifth time this week. I'll say this for him: he's loyal, even to a tunnel."
  :stairs      | :monday    => "Twenty-two steps up to the platform. In practice we always took the ramp, which he prefers, but it's two minutes longer."
  :stairs      | :tuesday   => "The foot of the stairs, with a folder of forms in my bag. The ramp would be kinder, and it's still two minutes longer."
  :stairs      | :wednesday => "Cold air comes down the stairs to meet us. Eleven steps, a landing, and eleven more: the middle of the week, in concrete."
  :stairs      | :thursday  => "Stairs. My calves know that it's Thursday. There's always the ramp, if I had two minutes to give away."
  :stairs      | :friday    => "The handrail should start just about here. Twenty-two steps, and for each of them I have a reason why they should keep me."
  :platform    | :monday    => "Open air, and the studs of the warning strip along my right. The doors stop by the third pillar. I count them by their echoes."
  :platform    | :tuesday   => "Up into the weather, and along the platform. First pillar, second pillar. I'm a commuter, and I try to walk like one."
  :platform    | :wednesday => "The platform, with the wind coming straight down the rails. I'm starting to know the regulars by their coughs."
  :platform    | :thursday  => "Studs on my right, and pillars on my left. Yesterday I moved a train by two minutes, on paper, and I feel that I own the place."
  :platform    | :friday    => "Out on the platform, the rails are ticking. Three pillars to go, and then it's out of my hands."
  :train       | :monday    => "Third pillar. The door stops exactly here. It has stopped exactly here for twelve years."
  :train       | :tuesday   => "Here's the third pillar, where the door ought to be. I say “ought”, now that I'm in the business."
  :train       | :wednesday => "I count off the pillars, and turn to face the track. One step up, and I can sit down until Castle Quay."
  :train       | :thursday  => "The third pillar gives me back my footsteps. On the plans at work, the door is exactly here."
  :train       | :friday    => "The last pillar, and the last door of the week. I have my hand ready a little early, as I always do."
}

// `noticed` is a sentence of her story, `caption` goes in her picture, and `reason` ends "With…".
pub data Hearing { noticed: Str, caption: Str, reason: Str = "that" }

pub table hearing(sound: Sound) -> Hearing {
  :wheels       => Hearing { noticed: "Small wheels are rumbling all round us.", caption: "small wheels", reason: "all those wheels" }
  :frying       => Hearing { noticed: "Somewhere close, something's frying.", caption: "a sizzle, onions", reason: "that frying" }
  :bucket       => Hearing { noticed: "A bucket clanks, not far off.", caption: "a bucket", reason: "that bucket" }
  :drill        => Hearing { noticed: "Somebody is drilling, in short bursts.", caption: "a drill", reason: "that drill" }
  :wings        => Hearing { noticed: "Wings clatter overhead.", caption: "wings", reason: "those wings" }
  :engine       => Hearing { noticed: "I can hear the train, idling.", caption: "an engine, idling", reason: "the engine right there" }
  :steady_feet  => Hearing { noticed: "other people's footsteps go straight on, without a check.", caption: "steady footsteps" }
  :whine        => Hearing { noticed: "a very small whine, aimed over his shoulder.", caption: "a small whine" }
  :lip_smack    => Hearing { noticed: "somebody at knee height is licking his lips.", caption: "lips, being licked" }
  :cooing       => Hearing { noticed: "something near the floor says “croo”.", caption: "“croo”" }
  :squeaking    => Hearing { noticed: "up ahead, shoes are squeaking and slowing down.", caption: "squeaking shoes" }
  :tutting      => Hearing { noticed: "people ahead are tutting, and stepping aside.", caption: "tutting" }
  :creak        => Hearing { noticed: "aluminum creaks, at about the height of my face.", caption: "a creak, high up" }
  :motor        => Hearing { noticed: "under everything else, a thin electric hum.", caption: "an electric hum" }
  :feet_turning => Hearing { noticed: "footsteps go ahead, stop, swear, and come back.", caption: "feet, turning back" }
  :no_echo      => Hearing { noticed: "my own breath ought to come back off the side of a train, and it doesn't.", caption: "no echo" }
}

pub table gloss(announcement: Announcement) -> Str {
  :moved       => "That's the other tunnel, and I can't tell him why."
  :short_train => "I hope they're the right four."
  _            => ""
}

pub table name(thing: Thing) -> Str {
  :nothing   => "nothing at all"
  :usual_way => "force of habit"
  :sausage   => "dropped food"
  :pigeon    => "a pigeon"
  :wet_floor => "a wet floor"
  :luggage   => "luggage"
  :ladder    => "something overhead"
  :cart      => "a service cart"
  :barrier   => "a barrier"
  :drop      => "a sheer drop"
}

pub table kind(nature: Nature) -> Str {
  :clear      => "nothing at all"
  :temptation => "a temptation"
  :obstacle   => "something to go round"
  :traffic    => "something passing"
  :blockage   => "a closed way"
}

pub table whereabouts(place: Place) -> Str {
  :forecourt   => "at the forecourt"
  :ticket_hall => "in the ticket hall"
  :concourse   => "on the concourse"
  :fork        => "at the fork"
  :stairs      => "on the stairs"
  :platform    => "on the platform"
  :train       => "at the train"
}

pub table manner(move: Move) -> Str {
  :go     => "he goes"
  :stop   => "he stops"
  :veer   => "he veers"
  :refuse => "he refuses"
}

pub fn times(count: Int) -> Text {
  match count {
    1 => "once"
    2 => "twice"
    else => "{count} times"
  }
}

pub table feeling(move: Move, is_again: Bool) -> Str {
  :stop | false => "The handle goes still."
  :stop | true  => "He won't budge."
  :veer | false => "The handle swings off our line."
  :veer | true  => "He pulls aside, and he means it."
  _     | false => "Thirty kilos of Labrador sit down across my shins."
  _     | true  => "He sits. That's a flat no."
}

pub table finding(thing: Thing) -> Str {
  :nothing   => "I sweep a foot and then a hand through a good deal of empty air."
  :usual_way => "The draft is from the way that we rehearsed. He isn't warning me, he's correcting me."
  :sausage   => "My shoe meets something soft, which rolls. It's a sausage."
  :pigeon    => "Something goes off like a shaken umbrella, and settles again. A pigeon."
  :wet_floor => "I slide one foot out, and it keeps going. Just mopped."
  :luggage   => "My hand finds a zip, a wheel, another zip. Somebody's whole holiday."
  :ladder    => "Nothing on the floor. Then I lift a hand, and there's a plank, level with my eyebrows."
  :cart      => "A service cart hums across, near enough to move my hem."
  :barrier   => "Cold plastic at hip height, and it goes on in both directions. This way's closed."
  :drop      => "I reach for the door, and go on reaching. The train has stopped farther up. There's nothing here but air."
}

// At the train, empty air would be the drop. So a clear way there is told by its door.
pub const door_by_hand = "I reach out, and my hand finds the train's door, just where it should be."
pub const door_by_cane = "The cane finds the train's door, and a good solid step inside it."

pub table mishap(thing: Thing, day: Day) -> Str {
  :wet_floor | :monday => "Then the floor leaves. I land on my hip, in my interview suit, and three strangers try to pick me up in three directions."
  :wet_floor | _       => "Then the floor leaves. I land on my hip, in my work clothes, and three strangers try to pick me up in three directions."
  :luggage   | _       => "Then a suitcase takes me at the shins, and I go over it. It takes a while to collect my notes."
  :ladder    | _       => "Then something hits me in the forehead. A plank. I stand there until the ringing stops."
  :cart      | _       => "Then brakes, very close, and a man shouting. It's a service cart, and he has a form for me to fill in."
  :barrier   | _       => "Then a barrier takes me across the hips, and we both go down. When I'm up, there's still the long way round to do."
  _          | _       => "Then I feel the last row of studs, and a wind from below, and I stop us both. There's no train here. It's a while before my knees will take me along to it."
}

pub table betrayal(thing: Thing) -> Str {
  :sausage => "I follow him, trustingly. The handle dips. There's a gulp. I know that gulp."
  :pigeon  => "I follow him, trustingly, into an explosion of pigeon."
  _        => "I follow him, and in ten paces I know the echo. He has taken us the way that we rehearsed. I turn us round."
}

// Her other route: what she says, and then how it goes.
pub table detour(place: Place) -> (Str, Str) {
  :forecourt   => ("There's a side door by the taxis.", "Along the wall, past the taxis, and in at the side door.")
  :ticket_hall => ("We'll cut through the bookshop.", "In at one end of the bookshop, and out at the other.")
  :stairs      => ("It'll have to be the ramp.", "Back fifteen paces, right at the photo booth, and up the ramp.")
  :train       => ("We'll try farther up.", "We walk up the platform until the engine is beside me, and a door beeps.")
  _            => ("I know another way.", "I redraw the map, and we take the long way.")
}

// He has led her into something without a murmur.
pub table regret(place: Place, day: Day) -> Str {
  :forecourt or :stairs     | :monday => "He's allowed to say no. I wish he knew that."
  :forecourt or :stairs     | _       => "He's allowed to say no. I wish that he had."
  :ticket_hall or :platform | _       => "I asked for that, and he gave me exactly what I asked for."
  :concourse or :fork       | _       => "He must have seen it. I can't do this part without him."
  :train                    | _       => "Of all the times to be a good dog."
}

// By how many times he had been right before. After Monday his record has been halved, so she
// doesn't count aloud.
pub table vindication(day: Day, earlier: Int) -> Str {
  :monday | 0     => "So that's what he meant. I'll remember how it felt."
  :monday | 1     => "That's twice. I'm beginning to hear his accent."
  :monday | 2     => "Three times. I had thought of it as him interrupting."
  :monday | 3     => "Right again. I've stopped being surprised."
  _       | 0     => "He was right, and I'll remember how he said it."
  _       | 1     => "He was right. That's one more for the phrase book."
  _       | 2..=3 => "Right again. It's getting to be a conversation."
  _       | _     => "Of course he was right."
}

// By how many false alarms there had been before.
pub table disappointment(day: Day, earlier: Int) -> Str {
  :monday | 0 => "So not every no is about me. Noted."
  :monday | 1 => "That's twice that he has cried wolf."
  _       | 0 => "So that one wasn't about me."
  _       | 1 => "He's crying wolf again."
  _       | _ => "I love him, but I'm starting to round his opinions down."
}
