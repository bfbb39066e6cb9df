stet 56 sha384:658c0ceddce032c2ec93ad0d6c2df790ca35b82e3f3ce2910de0543e517042ed50e513aa28f6096ac7d51be6bb79e9c1

// The sites that the page may load from or send to. It checks each address against this as it runs (stet doc NEEDS, Pages).
limits site
  may connect to self

  // What a notice says is kept from the dog's side, and what a sign says is kept from hers too.
  only site/src/voices/her, site/src/pictures/imagined may use site/src/rules/notices.spoken
  only site/src/views/review may use site/src/rules/notices.written

  // Nor can his side get at them through her words, which quote and explain them.
  only site/src/views/panels, site/src/views/controls, site/src/views/review may use site/src/voices/her.stet
  only site/src/voices/her, site/src/voices/her_ending, site/src/voices/her_learning, site/src/pictures/imagined, site/src/views/reasons, site/src/views/review may use site/src/voices/her_lines.stet
  only site/src/views/ending may use site/src/voices/her_ending.stet
  only site/src/views/learned may use site/src/voices/her_learning.stet
  only site/src/app may use site/src/views/learned.stet

  // Nor by drawing her picture, which shows the announcement, or the look back, which has the signs.
  only site/src/views/panels, site/src/views/welcome may use site/src/pictures/imagined.stet
  only site/src/views/ending may use site/src/views/review.stet

  // The narrators, their pictures and their panels have only what they're handed. They can't fetch
  // the journey, or deal the morning again to see what's there.
  only site/src/app, site/src/views/controls, site/src/views/help, site/src/views/masthead, site/src/views/ways_out, site/src/views/welcome may use site/src/game.stet
  only site/src/rules/journey may use site/src/rules/morning.deal, site/src/rules/morning.deal_day
  only site/src/rules/week may use site/src/rules/journey.Journey.new
  only site/src/rules/progress may use site/src/rules/week.Week.new
  only site/src/game may use site/src/rules/progress.Progress.replay

ui site/
