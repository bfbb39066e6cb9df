// Dobson's words.
import ../rules/beats { Move }
import ../rules/days { Day }
import ../rules/station { Place, Thing }

pub table setting(place: Place, day: Day) -> Str {
  :forecourt   | :monday    => "Wind, damp stone, and a great many ankles. I am wearing the harness, so I am a professional."
  :forecourt   | :tuesday   => "The harness again! I had thought that yesterday was a special occasion. The same stone, with fresh ankles."
  :forecourt   | :wednesday => "Off the bus, and a good shake. Somebody has been at my lamp post in the night, but I am on duty and can't reply."
  :forecourt   | :thursday  => "Cold stone under all my feet. She yawns, so I yawn, and then we are both professionals."
  :forecourt   | :friday    => "She brushed me twice this morning, and her hand is tight on the handle. Something is up. I put my best paw on the stone."
  :ticket_hall | :monday    => "The big room where people stand in rows and nobody gets a biscuit."
  :ticket_hall | :tuesday   => "Indoors, where my claws click. The people are in their rows again. They have still not had a biscuit."
  :ticket_hall | :wednesday => "The room of rows. I think that some of these people have been here all along."
  :ticket_hall | :thursday  => "Through the big clicking room. The man at the gate smells of cat, but I am prepared to overlook it."
  :ticket_hall | :friday    => "I know this room by heart, and by nose. I could cross it with my eyes shut, but one of us should look."
  :concourse   | :monday    => "The Hall of Smells. It has been explained to me that none of it is mine."
  :concourse   | :tuesday   => "Somebody has refilled the Hall of Smells overnight. Nobody warned me that they did that."
  :concourse   | :wednesday => "Butter, bacon, burnt milk. I breathe through the side of my mouth, and think about duty."
  :concourse   | :thursday  => "Here is where the breakfasts live. I dreamed about it, and my legs went."
  :concourse   | :friday    => "Once more through all the smells. I greet each of them by name, and keep my head level."
  :fork        | :monday    => "Here the floor goes two ways, and people stare up at a wall of little lights. I have never seen it do anything."
  :fork        | :tuesday   => "The place where the floor can't make up its mind. Everybody has their chin in the air again."
  :fork        | :wednesday => "Two holes in one wall. I have given them a lot of thought, mostly while asleep."
  :fork        | :thursday  => "We come to the tunnels, and I can feel an opinion coming on."
  :fork        | :friday    => "The parting of the ways. I have my views about it, and they are well known."
  :stairs      | :monday    => "Stairs next. I am well known for my stairs."
  :stairs      | :tuesday   => "More stairs, or possibly the same ones. I expect that people have come specially to watch."
  :stairs      | :wednesday => "The floor goes up in slices here. She has to count them. I have a gift."
  :stairs      | :thursday  => "I can smell the top of the stairs from the bottom. It's a long way, for somebody with my length of leg."
  :stairs      | :friday    => "My stairs. I have come to think of them as mine, and nobody has objected."
  :platform    | :monday    => "The long thin place with the bumpy edge. Iron, oil, old rain."
  :platform    | :tuesday   => "Outside again, but higher. I put myself between her and the bumps, which is where I go."
  :platform    | :wednesday => "The wind comes along the long thin place, and turns one of my ears inside out. I press on."
  :platform    | :thursday  => "Iron and oil, and the same shoes waiting in the same spots. I nod to a pair of brogues."
  :platform    | :friday    => "Up on the long thin place, everybody smells of being nearly finished."
  :train       | :monday    => "Nearly done. Soon there will be the floor that hums, and I can lie on her feet."
  :train       | :tuesday   => "Almost there. I remember the floor that hums, and I have picked out which foot to lie on."
  :train       | :wednesday => "The last bit. It's the bit where I look hardest, because she is already thinking about sitting down."
  :train       | :thursday  => "Something big is breathing, not far off. One more good decision, and I can have a nap."
  :train       | :friday    => "The end of the bumps, and the end of the walk. I have never been so tired, or so employed."
}

pub table announcement(place: Place) -> Str {
  :forecourt or :stairs     => "A pole goes bing-bong and mumbles."
  :ticket_hall or :platform => "The ceiling is barking again."
  :concourse or :train      => "Bing-bong, says the ceiling, and then a lot more."
  :fork                     => "The ceiling barks, and she goes very still."
}

pub table sight(thing: Thing, day: Day) -> Str {
  :nothing   | _       => "I inspect the way ahead. There is nothing in it. I inspect it again, in case of sausage."
  :usual_way | :monday => "Then she points her feet at the WRONG TUNNEL. We take the other one. We have always taken the other one."
  :usual_way | _       => "Then she points her feet at the WRONG TUNNEL. I was taught the other one, and I don't forget a thing just because she has."
  :sausage   | _       => "And there, just off our line, belonging to nobody: a SAUSAGE. It is still warm."
  :pigeon    | _       => "Just off our line stands a pigeon. It is looking at me. We have history."
  :wet_floor | _       => "Ahead, the floor shines and smells of false lemons. I have four feet and would manage. She has two. There is a dull strip at the side."
  :luggage   | _       => "Ahead, somebody has built a heap of boxes with handles, exactly as high as her shins. There is room to get round."
  :ladder    | _       => "Ahead is a ladder with a plank sticking out. I would fit under it beautifully. But in harness I am as tall as she is, so we must go round."
  :cart      | _       => "Here comes one of those little trucks that make no noise. It means to cross right in front of us. It will be gone soon, if we let it."
  :barrier   | _       => "Ahead is a striped fence, from wall to wall. There is no way round it. I have looked twice."
  :drop      | _       => "She is facing the place where the door always is. There is no door. There is the edge, and then there is down."
}

// The first time that he disobeys in a scene.
pub table objection(thing: Thing, move: Move) -> Str {
  :nothing   | :stop => "I stop. No reason. It's good to keep in practice."
  :nothing   | :veer => "I steer us round nothing, very carefully."
  :nothing   | _     => "I sit. I wanted to see what would happen."
  :usual_way | :stop => "I stop, to give her a chance to notice her mistake."
  :usual_way | :veer => "I lean toward the proper tunnel. Tactfully."
  :usual_way | _     => "I sit. Somebody has to have standards."
  :sausage   | :stop => "I stop. It would be disrespectful to hurry past."
  :sausage   | :veer => "I drift sideways, with the grave face that I use for hazards."
  :sausage   | _     => "I sit. I can't go on in a world where that is left lying there."
  :pigeon    | :stop => "I stop, and give it the Look."
  :pigeon    | :veer => "I adjust our course, by coincidence, pigeonward."
  :pigeon    | _     => "I sit. I will not be the one who leaves first."
  :wet_floor | :stop => "I stop with my toes well short of the shine."
  :wet_floor | :veer => "I pull for the dull strip, where feet stay where they're put."
  :wet_floor | _     => "I sit down in front of her. Not on the lemons. No."
  :luggage   | :stop => "I stop short of the heap, and think SHINS at her as hard as I can."
  :luggage   | :veer => "I swing wide, leaving room for one dog and one Mira."
  :luggage   | _     => "I sit down between her shins and the heap."
  :ladder    | :stop => "I stop and look up. It's a pity that she can't see me looking up."
  :ladder    | :veer => "I steer out from under it. The floor is perfectly clear, which makes this hard to explain."
  :ladder    | _     => "I sit. That is the head that remembers my dinner."
  :cart      | :stop => "I stop dead, all four feet at once."
  :cart      | :veer => "I pull aside, but the little truck is longer than I thought."
  :cart      | _     => "I swing across her knees and sit."
  :barrier   | :stop => "I stop. The fence also stays where it is."
  :barrier   | :veer => "I try sideways. Sideways is also fence."
  :barrier   | _     => "I sit, as one sits when a thing is final."
  :drop      | :stop => "I stop. Every hair I own stops."
  :drop      | :veer => "I shove her sideways, away from the down."
  :drop      | _     => "I put my whole self across her legs. No. Not for a sausage. Not for all the sausages."
}

pub table insistence(move: Move, is_last_word: Bool) -> Str {
  :stop | false => "I stand still, with emphasis."
  :stop | true  => "I go on standing. I could do this all day."
  :veer | false => "I pull sideways, and put my shoulder into it."
  :veer | true  => "Sideways, Mira. SIDEWAYS."
  _     | false => "I sit, and make myself as heavy as I know how."
  _     | true  => "No. With love, no."
}

// He has led her straight on.
pub table straight_on(thing: Thing) -> Str {
  :nothing   => "We go. Left feet, right feet, her feet. At its best, it's like being one animal."
  :usual_way => "I take the wrong tunnel, under protest. At the far end it smells of trains. How did she KNOW?"
  :sausage   => "I walk past the sausage. I walk past it with every one of my legs. Nobody will ever know how good I am."
  :pigeon    => "I walk past the pigeon. It says something. I rise above it."
  :wet_floor => "I do as I'm told. Her feet go out from under her, and the handle goes with them. I lick her ear, but it doesn't undo it."
  :luggage   => "I do as I'm told. I fit past the heap. She doesn't. There is a noise that I'll be thinking about for some time."
  :ladder    => "I do as I'm told, and pass under it easily. Above me there's a knock. I forgot to be tall."
  :cart      => "I do as I'm told. The little truck screams and stops a whisker from her coat. My tail goes under and stays there."
  :barrier   => "I do as I'm told, right into the fence. It falls over for a very long time."
  :drop      => "I do as I'm told, for one step. She stops us herself, on the bumps. Her hand is shaking all the way down the handle."
}

pub table showing(thing: Thing) -> Str {
  :nothing   => "I lead her up to the nothing, and show it to her."
  :usual_way => "I point my nose down the proper tunnel. She laughs, and rubs my ears, and doesn't move."
  :sausage   => "I lead her to the sausage, and I do not eat it. Her shoe finds it. We both stand there, knowing."
  :pigeon    => "I show her the pigeon. It flaps, loudly, stays where it is, and makes me look a fool."
  :wet_floor => "I take her up to the very rim of the shine. She puts out one toe."
  :luggage   => "I walk her slowly up to the heap, and rest my chin on it."
  :ladder    => "I take her up close. She tries the floor first. Higher, Mira. Higher. There!"
  :cart      => "I show her the little truck."
  :barrier   => "I walk her up to the fence, and put my nose on it."
  :drop      => "I take her as far as the bumps and not one claw farther. She reaches out for the train."
}

pub table indulgence(thing: Thing) -> Str {
  :sausage => "She gives me my head, and I use it. The sausage lasts for no time at all. It is the best no time of my life."
  :pigeon  => "She gives me my head. I get almost one whole feather."
  _        => "I march us down the proper tunnel. It's empty, and it doesn't smell of trains at all. She turns us round. I don't wish to discuss it."
}

pub table way_round(thing: Thing) -> Str {
  :wet_floor => "I take her along the dull strip. Six feet, and not one of them slips."
  :luggage   => "I take her round the heap with a tail's width to spare. Textbook."
  :ladder    => "I take her round the outside, being tall the whole way."
  :sausage   => "I lead her safely round the sausage. It's the hardest thing that I have ever done."
  _          => "I lead her in a handsome curve round no danger whatever."
}

pub table retreat(thing: Thing) -> Str {
  :barrier => "We turn round. She knows another way! She always knows another way. I think she keeps a whole second station in her head."
  :drop    => "We turn away from the down, and walk until there's a real door with a real floor behind it. I lean on her a bit. It isn't in the training."
  _        => "We go the long way. There was no need, but I can't think how to tell her."
}
