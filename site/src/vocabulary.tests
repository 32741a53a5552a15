// Whether the list has the words that a player would expect.
import test_tabs
import ./playing { shown, type_words }
import ./save_helpers { open_with_paper }
import ./word_list

fn missing_from(words: Str) -> Text {
  words.words().list().filter(word => not word_list.has(word)).join(" ")
}

test "everyday words that can be traced on the samples score" with test_tabs {
  (wedge, word, points) = each(
    ("pineconesforestash", "hero", 2),
    ("pineconesforestash", "content", 15),
    ("starlightfrostyowl", "slight", 7),
  )
  tab = open_with_paper(wedge)
  type_words(tab, word)
  expect shown(tab, ".words b, .words small") == "{word.upper_ascii()} | {points}"
}

// The list once lacked these common words.
const once_missing = """
  activity attention beautiful brought budget business campaign church college community company
  computer country daughter decision defense development difference different director economy
  education evidence experience forgotten fought government heard heroic hospital husband important
  industry information knives language material mess officer official opportunity organization
  performance population position practice president product question relationship research security
  shelves situation soccer society subject taught technology tension thieves understood yesterday
  """

expect missing_from(once_missing) == ""
expect missing_from("activities budgeted churches messing practiced questions researches") == ""

// These are the words of everyday English whose forms don't follow the rules in endings.tests.
pub const irregular_verbs = """
  arise/arose/arisen awake/awoke/awoken are/was/were/been bear/bore/borne/born beat/beaten
  become/became begin/began/begun behold/beheld bend/bent bid/bade bind/bound bite/bit/bitten
  bleed/bled blow/blew/blown break/broke/broken breed/bred bring/brought build/built burn/burnt
  buy/bought catch/caught choose/chose/chosen cling/clung come/came creep/crept deal/dealt dig/dug
  dive/dove does/did/done draw/drew/drawn dream/dreamt drink/drank/drunk drive/drove/driven
  dwell/dwelt eat/ate/eaten fall/fell/fallen feed/fed feel/felt fight/fought find/found flee/fled
  fling/flung fly/flew/flown forbid/forbade/forbidden foresee/foresaw/foreseen
  forget/forgot/forgotten forgive/forgave/forgiven freeze/froze/frozen get/got/gotten
  give/gave/given goes/went/gone grind/ground grow/grew/grown hang/hung have/has/had hear/heard
  hew/hewn hide/hid/hidden hold/held keep/kept kneel/knelt know/knew/known lay/laid lead/led
  lean/leant leap/leapt learn/learnt leave/left lend/lent lie/lay/lain light/lit lose/lost make/made
  mean/meant meet/met mislead/misled mistake/mistook/mistaken misunderstand/misunderstood mow/mown
  outdo/outdid/outdone outgrow/outgrew/outgrown outrun/outran overcome/overcame
  overeat/overate/overeaten overhear/overheard oversee/oversaw/overseen oversleep/overslept
  overtake/overtook/overtaken pay/paid plead/pled prove/proven rebuild/rebuilt redo/redid/redone
  relight/relit remake/remade repay/repaid rerun/reran resell/resold resit/resat retell/retold
  rethink/rethought rewind/rewound rewrite/rewrote/rewritten ride/rode/ridden ring/rang/rung
  rise/rose/risen run/ran saw/sawn say/said see/saw/seen seek/sought sell/sold send/sent sew/sewn
  shake/shook/shaken shave/shaven shear/shorn shine/shone shoe/shod shoot/shot show/shown
  shrink/shrank/shrunk sing/sang/sung sink/sank/sunk sit/sat slay/slew/slain sleep/slept slide/slid
  sling/slung slink/slunk smell/smelt smite/smote/smitten sneak/snuck sow/sown speak/spoke/spoken
  speed/sped spell/spelt spend/spent spill/spilt spin/spun spit/spat spoil/spoilt
  spring/sprang/sprung stand/stood steal/stole/stolen stick/stuck sting/stung stink/stank/stunk
  strew/strewn stride/strode/stridden strike/struck/stricken string/strung strive/strove/striven
  swear/swore/sworn sweep/swept swell/swollen swim/swam/swum swing/swung take/took/taken
  teach/taught tear/tore/torn tell/told think/thought throw/threw/thrown tread/trod/trodden
  undergo/underwent/undergone understand/understood undertake/undertook/undertaken undo/undid/undone
  unwind/unwound uphold/upheld wake/woke/woken wear/wore/worn weave/wove/woven weep/wept win/won
  wind/wound withdraw/withdrew/withdrawn withhold/withheld withstand/withstood wring/wrung
  write/wrote/written
  """

const irregular_nouns_and_adjectives = """
  alga/algae analysis/analyses antenna/antennae axis/axes bacterium/bacteria basis/bases
  bookshelf/bookshelves cactus/cacti calf/calves child/children crisis/crises criterion/criteria
  die/dice dwarf/dwarves elf/elves fireman/firemen fisherman/fishermen foot/feet fungus/fungi
  gentleman/gentlemen genus/genera goose/geese grandchild/grandchildren half/halves hoof/hooves
  index/indices knife/knives larva/larvae leaf/leaves life/lives loaf/loaves louse/lice man/men
  medium/media mouse/mice nucleus/nuclei oasis/oases penny/pence person/people phenomenon/phenomena
  policeman/policemen pupa/pupae radius/radii scarf/scarves self/selves sheaf/sheaves shelf/shelves
  snowman/snowmen thesis/theses thief/thieves tooth/teeth vertex/vertices wharf/wharves wife/wives
  wolf/wolves woman/women yourself/yourselves bad/worse/worst far/farther/farthest/further/furthest
  good/better/best little/less/least many/more/most old/elder/eldest
  """

test "a word that's in the list has its irregular forms there, and they have it" {
  families = each(irregular_verbs, irregular_nouns_and_adjectives).words().list()
  listed = families.filter(family => family.split('/').list().any(form => word_list.has(form)))
  expect missing_from(listed.join(" ").replace("/", " ")) == ""
}

// These were written down by subject, as a child's picture dictionary has them.
const everyday_words = """
  mother father brother sister parent cousin nephew grandmother grandfather neighbor teenager
  head shoulder elbow stomach finger thumb ankle forehead eyebrow throat tongue muscle skeleton
  breakfast sandwich vegetable potato cucumber strawberry pineapple yogurt spaghetti mustard biscuit
  kitchen bathroom ceiling curtain furniture blanket cupboard basement telephone television umbrella
  elephant giraffe dolphin leopard kangaroo butterfly squirrel octopus dinosaur hedgehog sparrow
  bicycle airplane airport traffic highway helicopter ambulance passenger journey luggage subway
  classroom homework alphabet notebook scissors eraser chapter paragraph geography library lesson
  baseball football basketball tennis champion stadium exercise athlete referee trophy medal
  afternoon birthday calendar century tomorrow weekend vacation holiday moment season future
  volcano waterfall lightning thunder climate hurricane continent universe valley desert planet
  thousand fourteen seventy twelfth triangle rectangle quarter dozen distance amount average
  describe explain discover continue consider develop improve increase prepare produce recognize
  difficult possible popular necessary dangerous delicious expensive friendly wonderful nervous
  although anything everyone everything something sometimes somewhere themselves probably suddenly
  """

expect missing_from(everyday_words) == ""
