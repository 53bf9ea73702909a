// All that the villages may ask for. Each season's nine pleas are heard once, in a shuffled order.
import ./calendar { Season }
import ./people { Person }
import ./terms { Deed, Omen, Timing }

// An envious petitioner asks only if another village's promise is kept, and a doubter only if some
// promise is broken. A watchful one asks only if certain weather comes to their own village.
pub type Motive = plain | envious | doubting | watchful(Omen)

// The first two open every reign, since their quarrel shows how the game works.
pub table Plea | season: Season | person: Person | deed: Deed | timing: Timing | motive: Motive {
  barley       | :spring        | :hob           | :rain      | :by_day        | :plain
  wedding      | :spring        | :wren          | :dry       | :on_day        | :plain
  sheets       | :spring        | :odile         | :sunshine  | :by_day        | :plain
  bees         | :spring        | :tansy         | :warmth    | :on_day        | :plain
  reseeding    | :spring        | :bram          | :rain      | :on_day        | :plain
  fledging     | :spring        | :pip           | :breeze    | :on_day        | :plain
  parasol      | :spring        | :damask        | :sunshine  | :on_day        | :envious
  knees        | :spring        | :gammer        | :warmth    | :by_day        | :doubting
  mushroom     | :spring        | :morel         | :warmth    | :by_day        | :watchful(:rain)
  hay          | :summer        | :hob           | :sunshine  | :daily         | :plain
  mill         | :summer        | :marl          | :breeze    | :on_day        | :plain
  kites        | :summer        | :fitch         | :breeze    | :on_day        | :plain
  moss         | :summer        | :bram          | :rain      | :by_day        | :plain
  brewery      | :summer        | :ulric         | :rain      | :by_day        | :plain
  garden_party | :summer        | :damask        | :dry       | :on_day        | :plain
  blankets     | :summer        | :odile         | :warmth    | :on_day        | :envious
  lodgers      | :summer        | :morel         | :rain      | :by_day        | :envious
  clover       | :summer        | :tansy         | :sunshine  | :by_day        | :watchful(:rain)
  harvest      | :autumn        | :hob           | :dry       | :daily         | :plain
  fair         | :autumn        | :morel         | :rain      | :on_day        | :plain
  funeral      | :autumn        | :gammer        | :dry       | :on_day        | :plain
  boat         | :autumn        | :fitch         | :rain      | :on_day        | :plain
  ale          | :autumn        | :ulric         | :warmth    | :daily         | :plain
  shearing     | :autumn        | :pip           | :sunshine  | :by_day        | :plain
  winnowing    | :autumn        | :marl          | :breeze    | :by_day        | :envious
  honey        | :autumn        | :tansy         | :dry       | :on_day        | :doubting
  washing      | :autumn        | :odile         | :breeze    | :by_day        | :watchful(:rain)
  tea          | :winter        | :gammer        | :warmth    | :daily         | :plain
  sledding     | :winter        | :fitch         | :snow      | :on_day        | :plain
  baby         | :winter        | :wren          | :warmth    | :on_day        | :plain
  wheat        | :winter        | :hob           | :snow      | :by_day        | :plain
  stuffing     | :winter        | :pip           | :snow      | :by_day        | :plain
  ball         | :winter        | :damask        | :warmth    | :on_day        | :plain
  toast        | :winter        | :ulric         | :sunshine  | :by_day        | :envious
  thaw         | :winter        | :bram          | :rain      | :by_day        | :envious
  millstones   | :winter        | :marl          | :warmth    | :by_day        | :watchful(:frost)
}

pub table speech(plea: Plea) -> Str {
  :barley       => "The barley is sown from the salt cellar to the table’s edge, and it’s as dry as toast."
  :wedding      => "My niece is marrying a Footstool boy, and the table leaks at every joint. Give her a dry wedding."
  :sheets       => "Four hundred sheets on the handrail, Steward, and not one has been dry since the old king died."
  :bees         => "The bees won’t get up. I’ve tried singing. I’ve tried being disappointed in them."
  :reseeding    => "We’re reseeding the Doormat. Without a soaking it will go on saying WELCO for another year."
  :fledging     => "The young moths are ready to fly, but they need a push, and I haven’t the heart."
  :parasol      => "I have bought a parasol, and I should like a reason to be seen with it."
  :knees        => "I’ve outlived eleven stewards by the crack of that door, and my knees remember each one."
  :mushroom     => "If the rain comes through the table, I’ll want heat after it. That’s how you get a mushroom you can live in."
  :hay          => "It’s haymaking on the place mats. I’m told there’s a saying about when to do it."
  :mill         => "The mill hasn’t turned in a week. My sons have been blowing on it, and the youngest has fainted."
  :kites        => "We’re holding the kite trials from the top step. Without wind they are only falling trials."
  :moss         => "The moss has gone crisp. You can hear the cat coming from a mile off."
  :brewery      => "The brewery butt is empty, and people have begun to notice each other’s conversation."
  :garden_party => "I am giving a garden party on the velvet. You will know what water does to velvet."
  :blankets     => "It’s blanket week. Wool won’t dry on good intentions."
  :lodgers      => "My mushrooms have shrunk so far that the lodgers have had to move out."
  :clover       => "If it rains on the clover, the bees will sulk until they’ve had an apology from the sun."
  :harvest      => "The harvest is cut and lying in the rows. One shower, and it’s porridge from end to end."
  :fair         => "The Puffball Fair is nearly here. Whatever they tell you upstairs, we need a proper drench."
  :funeral      => "I’m holding my funeral early, so as to hear the speeches. I won’t have it rained off."
  :boat         => "I’ve built a boat to ride down the Stair. All that I lack is the waterfall."
  :ale          => "The autumn ale is working, and if it catches a chill it will stop and never say why."
  :shearing     => "It’s time to shear the moths, and they only lie still in a sunbeam."
  :winnowing    => "There’s a year’s grain to winnow, and at present we’re doing it with hats."
  :honey        => "We’re taking the honey. A wet bee is an angry bee, and I have ninety thousand."
  :washing      => "If you rain on my washing, Steward, you can send a wind to dry it again."
  :tea          => "The cold comes under that door like a bailiff. My tea froze with my lip in it."
  :sledding     => "Nine hundred steps, Steward, and I have a tea tray. Think what a little snow could do."
  :baby         => "There’s a baby coming, and I made the match, so I feel responsible. Let it arrive in the warm."
  :wheat        => "The winter wheat wants a cloth of snow on it. A table should be properly laid."
  :stuffing     => "The little ones have never seen snow. I’ve been making do with stuffing, and it’s been missed."
  :ball         => "The Midwinter Ball will be danced with bare shoulders, as it always has been. See to it."
  :toast        => "I should like to hold one glass up to the light before the year is out."
  :thaw         => "The Doormat is frozen into spikes. A good thaw would save a great many feet."
  :millstones   => "If the frost gets into the millstones, you’ll have to thaw them. I’m not licking them again."
}
