// The words and the picture for each venture. Ventures resolve in any order, so no story relies on
// another.
import icons
import ./rules/attempts { Attempt }
import ./rules/ventures { Venture }

// `noun` follows its owner's name, as in "Odile's soufflé".
pub data Story { title: Str, noun: Str, triumph: Str, disaster: Str }

pub fn name_of(venture: Venture) -> Text { "{venture.owner.title}’s {story_of(venture).noun}" }

pub fn ending_of(attempt: Attempt) -> Text {
  story = story_of(attempt.venture)
  if attempt.is_friend_sheltered {
    return "{story.disaster} But {attempt.venture.friend.title} is sheltered by the luck."
  }

  if attempt.fate.is_success { story.triumph } else { story.disaster }
}

pub table story_of(venture: Venture) -> Story {
  :bun         => Story {
    title: "Invent a new bun",
    noun: "new bun",
    triumph: "Odile’s new bun is so good that Barnaby has to sit down on his mailbag.",
    disaster: "Odile’s new bun has the heft of a doorknob. Barnaby chips a tooth.",
  }
  :souffle     => Story {
    title: "Bake an enormous soufflé",
    noun: "soufflé",
    triumph: "Odile’s soufflé rises through the skylight. Prudence declares it a landmark.",
    disaster: "Odile’s soufflé sinks with a long sigh. Prudence had already called the press.",
  }
  :gingerbread => Story {
    title: "Launch a gingerbread boat",
    noun: "gingerbread boat",
    triumph: "Odile’s gingerbread boat rounds the lighthouse, just as Idris calculated.",
    disaster: "Odile’s boat is eaten by gulls. Idris, who did the math, lies low.",
  }
  :letter      => Story {
    title: "Deliver a letter lost in 1974",
    noun: "late delivery",
    triumph: "Barnaby delivers the lost letter. It’s for Winnie, whose sailor did love her after all.",
    disaster: "Barnaby delivers the lost letter. It’s Winnie’s gas bill, with interest.",
  }
  :tango       => Story {
    title: "Learn the tango in one go",
    noun: "tango",
    triumph: "Barnaby tangos like a man on fire. Kit, who taught him, weeps with pride.",
    disaster: "Barnaby tangos into the orchestra pit, and through Kit’s cello.",
  }
  :proposal    => Story {
    title: "Propose to Marisol",
    noun: "proposal",
    triumph: "Barnaby proposes in signal flags. Marisol’s yes comes back by foghorn.",
    disaster: "Barnaby’s signal flags spell out PLAGUE ABOARD. Marisol’s boat is impounded.",
  }
  :busking     => Story {
    title: "Busk for the bread line",
    noun: "busking",
    triumph: "Kit sings, the line goes twice around the block, and Odile sells out.",
    disaster: "Kit reaches for the high note, and Odile’s customers reach for their coats.",
  }
  :audition    => Story {
    title: "Audition for Hamlet",
    noun: "audition",
    triumph: "Kit is to be. Gus, a proud father, buys a round for the whole inn.",
    disaster: "Kit is not to be. Gus, a proud father, had already printed the posters.",
  }
  :tightrope   => Story {
    title: "Walk a tightrope, blindfolded",
    noun: "tightrope walk",
    triumph: "Kit crosses the sky on Winnie’s clothesline, and brings in her washing too.",
    disaster: "Kit drops off the tightrope and lands, unhurt, on all of Winnie’s dahlias.",
  }
  :raffle      => Story {
    title: "Hold a raffle for the roof",
    noun: "raffle",
    triumph: "Prudence’s raffle pays for the roof. Kit can usher without an umbrella.",
    disaster: "Prudence wins her own raffle. Kit, who drew the ticket, gets the blame.",
  }
  :swim        => Story {
    title: "Swim the harbor for votes",
    noun: "harbor swim",
    triumph: "Prudence swims home with a dolphin escort. Marisol sells boat trips to see it.",
    disaster: "Prudence swims into Marisol’s best net, and is landed with the mackerel.",
  }
  :republic    => Story {
    title: "Declare independence",
    noun: "republic",
    triumph: "Prudence’s republic is recognized by Luxembourg. Barnaby is on the stamps.",
    disaster: "Prudence’s republic is shut down for want of a permit. Barnaby’s van is held at the border.",
  }
  :quiz        => Story {
    title: "Enter the trivia contest",
    noun: "trivia contest",
    triumph: "Every question is about compost. Winnie splits the ham with her teammate Idris.",
    disaster: "Winnie disputes the capital of Peru. Her team, which is Idris, is banned.",
  }
  :pumpkin     => Story {
    title: "Show a monstrous pumpkin",
    noun: "pumpkin show",
    triumph: "Winnie’s pumpkin breaks the scales. Barnaby, who hauled it, wears the ribbon.",
    disaster: "Winnie’s pumpkin gets loose on the hill, and is stopped by Barnaby’s bicycle.",
  }
  :poker       => Story {
    title: "Bet the cottage at poker",
    noun: "poker game",
    triumph: "Winnie wins the brewery with a pair of twos, and tears up Gus’s debts.",
    disaster: "Winnie loses the cottage, and moves into Gus’s spare room with eleven hens.",
  }
  :cat         => Story {
    title: "Get the ship’s cat out of a tree",
    noun: "cat rescue",
    triumph: "The cat steps into Gus’s arms. Marisol has her first mate back.",
    disaster: "Gus gets stuck in the tree. Marisol’s cat, embarrassed, leaves town.",
  }
  :comedy      => Story {
    title: "Try stand-up comedy",
    noun: "comedy act",
    triumph: "Gus brings the house down. Idris, who wrote the jokes, gets an agent.",
    disaster: "Gus can hear the exit sign humming. He tells the crowd that Idris wrote the jokes.",
  }
  :pies        => Story {
    title: "Eat one hundred pies",
    noun: "hundred pies",
    triumph: "Gus eats the hundredth pie and asks about dessert. Odile’s shop is world famous.",
    disaster: "Gus is carried out at pie nine. People begin to wonder about Odile’s pies.",
  }
  :fishing     => Story {
    title: "Catch the inn’s supper",
    noun: "fishing",
    triumph: "The fish form a line for Marisol’s bucket. Gus puts on a feast.",
    disaster: "Marisol catches a boot. Gus does what he can with it.",
  }
  :wrestling   => Story {
    title: "Arm-wrestle the Navy",
    noun: "arm-wrestling",
    triumph: "Marisol beats the Navy in order of rank. Winnie had her at forty to one.",
    disaster: "Marisol loses to the ship’s dentist. There goes Winnie’s bingo money.",
  }
  :galleon     => Story {
    title: "Raise the sunken galleon",
    noun: "galleon salvage",
    triumph: "Marisol’s galleon comes up full of gold. Prudence abolishes taxes.",
    disaster: "Marisol raises the town’s main drain. Prudence’s telephone begins to ring.",
  }
  :clockwork   => Story {
    title: "Mend the town clock",
    noun: "clock repair",
    triumph: "Idris mends the clock. It turns out that Prudence has been punctual for years.",
    disaster: "Idris gets the clock to strike ninety, right through Prudence’s speech.",
  }
  :kneader     => Story {
    title: "Switch on the Knead-o-Matic",
    noun: "Knead-o-Matic",
    triumph: "Idris’s Knead-o-Matic purrs. Odile plans her first late morning in years.",
    disaster: "Idris’s Knead-o-Matic kneads the dough, the counter and Odile’s accounts.",
  }
  :goose       => Story {
    title: "Fly a pedal-powered goose",
    noun: "flying goose",
    triumph: "Idris pedals off the roof and loops the loop, with Kit’s name on a banner.",
    disaster: "Idris’s goose enters the Playhouse by the roof. Kit has to sweep up.",
  }
}

pub table icon_of(venture: Venture) -> icons.Drawing {
  :bun         => icons.croissant
  :souffle     => icons.chef_hat
  :gingerbread => icons.sailboat
  :letter      => icons.mail
  :tango       => icons.footprints
  :proposal    => icons.heart
  :busking     => icons.guitar
  :audition    => icons.drama
  :tightrope   => icons.tent
  :raffle      => icons.ticket
  :swim        => icons.life_buoy
  :republic    => icons.flag
  :quiz        => icons.lightbulb
  :pumpkin     => icons.sprout
  :poker       => icons.spade
  :cat         => icons.cat
  :comedy      => icons.mic
  :pies        => icons.utensils
  :fishing     => icons.fish
  :wrestling   => icons.biceps_flexed
  :galleon     => icons.anchor
  :clockwork   => icons.clock
  :kneader     => icons.cog
  :goose       => icons.bird
}

test "both endings name both of the people whose joy they change" {
  for venture in Venture.all {
    story = story_of(venture)
    for ending in [story.triumph, story.disaster] {
      expect ending.contains(venture.owner.title) and ending.contains(venture.friend.title)
    }
  }
}
