aback abate abated abates abating abbey abbeys abed abet abets abetted abetting abide abided abides
abiding able abler ablest ably aboard abode abodes abort aborted aborting aborts about above abroad
abrupt abruptly abs absent absently abuse abused abuses abusing abyss
accept accepted accepting accepts access accessed accesses accessing account accounted accounting
accounts ace aced aces ache ached aches aching acid acids acing acorn acorns acre acres acrid across
act acted acting action actions active actively activities activity actor actors acts actual
actually acute acutely
adage adages adapt adapted adapting adapts add added adder adders adding address addressed addresses
addressing adds adept adepts adieu adjust adjusted adjusting adjusts admire admired admires admiring
admit admits admitted admitting ado adopt adopted adopting adopts adore adored adores adoring adorn
adorned adorning adorns adrift ads adult adults advance advanced advances advancing advent advents
advise advised advises advising
aeon aeons aerial aerials aerie
afar affect affected affecting affects afford afforded affording affords afire afloat afoot afraid
afro afros aft after
again against agape agate agates age aged agenda agendas agent agents ages agile aging aglow ago
agog agonies agony agree agreed agreeing agrees
aha ahead ahem ahoy ahs
aid aide aided aides aiding aids ail ailed ailing ails aim aimed aiming aims air aired airier
airiest airing airs airy aisle aisles
ajar
akin
alarm alarmed alarming alarms alas album albums alder alders ale alee alert alerted alerting alerts
ales alga algae alias aliases alibi alibis alien aliens alight alighted alighting alights align
aligned aligning aligns alike alit alive all allay allayed allaying allays alley alleys allies allot
allots allotted allotting allow allowed allowing allows alloy alloys allude alluded alludes alluding
allure allured allures alluring ally almond almonds almost alms aloe aloes aloft aloha alone along
aloof aloud alp alpha alphas alpine alps already also alt altar altars alter altered altering alters
alto altos alum always
amass amassed amasses amassing amaze amazed amazes amazing amazingly amber amble ambled ambles
ambling amen amend amended amending amends amens amid amidst amiss amity amok among amount amounted
amounting amounts amp ample amps amuse amused amuses amusing
analyses analysis anchor anchored anchoring anchors ancient and anew angel angels anger angered
angering angers angle angled angles angling angrier angriest angrily angry animal animals animate
animated animates animating anise ankh ankhs ankle ankles anneal annealed annealing anneals annex
annexed annexes annexing annoy annoyed annoying annoys annual annually annuals anode anodes anoint
anointed anointing anoints anon another answer answered answering answers ant ante antenna antennae
antennas anti antic antics antler antlered antlers ants anvil anvils any anymore anyone anyway
aorta aortas
apace apart ape apes apex appeal appealed appealing appeals appear appeared appearing appears
appease appeased appeases appeasing apple apples applied applies apply applying approve approved
approves approving apron aprons apse apses apt aptly
aqua
arc arcade arcades arced arch arched arches arching arcing arcs arctic ardent ardently ardor are
area areas arena arenas argue argued argues arguing aria arias arid aril arils arise arisen arises
arising ark arks arm armada armadas armed armies arming armor armors arms army aroma aromas arose
around arouse aroused arouses arousing arrange arranged arranges arranging array arrayed arraying
arrays arrest arrested arresting arrests arrive arrived arrives arriving arrow arrows arsenal
arsenals arson art artist artists artless arts arty
ascend ascended ascending ascends ascent ascents ash ashen ashes ashore ashy aside asides ask asked
askew asking asks asleep asp aspen aspens aspire aspired aspires aspiring asps assail assailed
assailing assails assassin assassins assemble assembled assembles assembling assent assented
assenting assents assert asserted asserting asserts assess assessed assesses assessing asset assets
assign assigned assigning assigns assist assisted assisting assists assort assorted assorting
assorts assume assumed assumes assuming assure assured assures assuring aster astern asters astral
astray astute
ate atlas atlases atoll atolls atom atoms atone atoned atones atoning atop atrium atriums attach
attached attaches attaching attack attacked attacking attacks attain attained attaining attains
attempt attempted attempting attempts attend attended attending attends attention attentions attest
attested attesting attests attic attics attire attired attires attiring attract attracted attracting
attracts attune attuned attunes attuning
audio audit audited auditing audits auk auks aunt aunts aura aural auras aurora auroras austere
author authors auto autos autumn autumns
avail availed availing avails avalanche avalanches avenge avenged avenges avenging avenue avenues
aver avert averted averting averts avian avid avidly avoid avoided avoiding avoids avow avowed
avowing avows
await awaited awaiting awaits awake awaken awakened awakening awakens awakes awaking award awarded
awarding awards aware awash away awe awed awes awful awfully awing awoke awoken awry
axe axed axes axing axis axle axles axon axons
aye ayes
azure
baa babble babbled babbles babbling babe babes babies baby back backed backing backs bacon bacteria
bacterium bad bade badge badger badgers badges badly baffle baffled baffles baffling bag bagel
bagels bagged baggier baggiest bagging baggy bags bah bail bailed bailing bails bait baited baiting
baits bake baked baker bakers bakes baking balance balanced balances balancing bald bale bales balk
balked balking balks ball ballad ballads ballet ballets balloon balloons ballot balloted balloting
ballots balls balm balmier balmiest balms balmy balsa ban banal banana bananas band banded banding
bandit bandits bands bane banes bang banged banging bangs banish banished banishes banishing banjo
banjos bank banked banker bankers banking banks banned banner banners banning banquet banquets bans
banter bantered bantering banters bar barb barbed barbing barbs bard bards bare bared barely barer
bares barest barge barges baring bark barked barking barks barn barns baron barons barred barrel
barrels barren barring bars barter bartered bartering barters basal base based baser bases basest
bash bashed bashes bashing basic basically basics basil basin basing basins basis bask basked basket
baskets basking basks bass basses baste basted bastes basting bat batch batches bath bathe bathed
bathes bathing baths baton batons bats batted batten battened battening battens batter battered
batteries battering batters battery batting battle battled battles battling bauble baubles bawl
bawled bawling bawls bay bays bazaar bazaars
beach beached beaches beaching beacon beacons bead beaded beading beads beady beagle beagles beak
beaker beakers beaks beam beamed beaming beams bean beanie beanies beans bear beard bearded bearding
beards bearer bearers bearing bearings bears beast beasts beat beaten beater beaters beating beats
beauties beautiful beautifully beauty beaver beavers became because beckon beckoned beckoning
beckons become becomes becoming bed bedded bedding bedroom bedrooms beds bee beech beeches beef
beefed beefing beefs beefy been beep beeps beer beers bees beet beetle beetles beets before beg
began begged begging begin beginning beginnings begins begs begun behave behaved behaves behaving
beheld behind behold beholding beholds beige being beings belch belched belches belching belie
belied belief beliefs belies believe believed believes believing bell belle belles bellies bellow
bellowed bellowing bellows bells belly belong belonging belongings below belt belted belting belts
belying bench benched benches benching bend bending bends beneath bent berate berated berates
berating beret berets berries berry berth berthed berthing berths bes beside besides best bet beta
betas betray betrayed betraying betrays bets better betting between bevy beware beyond
bias biases bib bibs bid bidding bide bided bides biding bids big bigger biggest bike biked bikes
biking bile bill billed billing bills bin bind binding bindings binds bingo bins bio birch birches
bird birds birth births biscuit biscuits bison bit bite bites biting bits bitten bitter bitterly
blab blabbed blabbing blabs black blacker blackest blade blades blah blame blamed blames blaming
bland blander blandest blandly blank blanker blankest blanket blanketed blanketing blankets blankly
blanks blare blared blares blaring blast blasted blasting blasts blaze blazed blazes blazing bleak
bleaker bleakest bleakly bleat bleated bleating bleats bled bleed bleeding bleeds blend blended
blending blends bless blessed blesses blessing blessings blew blind blinded blinding blindly blinds
blink blinked blinking blinks blip blips bliss blizzard blizzards bloat bloated bloating bloats blob
blobs bloc block blocked blocking blocks blocs blond blonds blood bloods bloom bloomed blooming
blooms blossom blossoms blot blots blotted blotting blow blowing blown blows blue bluer blues bluest
bluff bluffed bluffing bluffs blunt blunted blunter bluntest blunting bluntly blunts blur blurred
blurring blurs blurt blurted blurting blurts blush blushed blushes blushing bluster blustered
blustering blusters
boa boar board boarded boarding boards boars boas boast boasted boasting boasts boat boated boating
boats bob bobbed bobbin bobbing bobbins bobble bobbled bobbles bobbling bobs bobsled bobsleds bode
boded bodes bodies boding body bog bogged bogging bogs bogus boil boiled boiler boilers boiling
boils bold bolder boldest boldly boll bolls bolo bolos bolt bolted bolting bolts bomb bombed bombing
bombs bonbon bonbons bond bonded bonding bonds bone boned bones bonfire bonfires bonier boniest
bonnet bonnets bonus bony boo booed booing book booked booking bookings books bookshelf bookshelves
boom boomed booming booms boon boons boos boost boosted boosting boosts boot booted booth booths
booting boots booty bop bopped bopping bops border bordered bordering borders bore bored bores
boring born borne borrow borrowed borrowing borrows boss bossed bosses bossier bossiest bossing
bossy bot both bother bothered bothering bothers bots bottle bottled bottles bottling bottom
bottomed bottoming bottoms bough boughs bought bounce bounced bounces bouncier bounciest bouncing
bouncy bound bounded bounding bounds bout bouts bow bowed bowing bowl bowled bowling bowls bows box
boxed boxes boxing boy boys bozo
bra brace braced braces bracing brag bragged bragging brags braid braided braiding braids brain
brained braining brains brake braked brakes braking bran branch branched branches branching brand
branded branding brands bras brass brasses brat brats brave braved bravely braver braves bravest
braving bray brayed braying brays bread breaded breading breads break breaking breaks breath breaths
bred breed breeding breeds breeze breezed breezes breezing brew brewed brewing brews briar briars
bribe bribed bribes bribing brick bricked bricking bricks bride brides bridge bridged bridges
bridging brie brief briefer briefest briefly briefs brig bright brighten brightened brightening
brightens brighter brightest brightly brigs brim brimmed brimming brims brine brines bring bringing
brings brinier briniest brink brinks briny brisk brisker briskest briskly bro broad broadcast
broadcasting broadcasts broader broadest broadly broil broiled broiling broils broke broken bronze
brood brooded brooding broods brook brooks broom brooms broth brother brothers broths brought brow
brown browned browner brownest browning browns brows brr brush brushed brushes brushing brute brutes
bubble bubbled bubbles bubbling buck bucked bucket bucketed bucketing buckets bucking buckle buckled
buckles buckling bucks bud budded buddies budding buddy budge budged budges budget budgeted
budgeting budgets budging buds buff buffed buffet buffets buffing buffs bug bugged buggies bugging
buggy bugle bugles bugs build building buildings builds built bulb bulbs bulge bulged bulges bulging
bulk bulked bulking bulks bulky bull bullet bullets bullied bullies bulls bully bullying bump bumped
bumpier bumpiest bumping bumps bumpy bun bunch bunched bunches bunching bundle bundled bundles
bundling bunk bunked bunking bunks bunnies bunny buns buoy buoyed buoying buoys buried buries
burlier burliest burly burn burned burning burns burnt burp burped burping burps burrow burrowed
burrowing burrows burst bursting bursts bury burying bus buses bush bushes bushier bushiest bushy
busier busiest busily business businesses bust busted busting bustle bustled bustles bustling busts
busy but butter buttered buttering butters button buttoned buttoning buttons buy buyer buyers buying
buys buzz buzzed buzzes buzzing
bye byes byte bytes
cab cabbage cabbages cabin cabinet cabinets cabins cable cabled cables cabling cabs cacao cacaos
cache cached caches caching cackle cackled cackles cackling cacti cactus cad cadet cadets cads cafe
cafes cage caged cages caging cake caked cakes caking calf call called caller callers calling calls
calm calmed calmer calmest calming calmly calms calves cam came camel camels cameo cameos camera
cameras camp campaign campaigned campaigning campaigns camped camping camps cams can canal canals
canaries canary cancel canceled canceling cancels candies candle candles candy cane caned canes
caning cannon cannons cannot canny canoe canoes cans canvas canvases canyon canyons cap cape caper
capered capering capers capes capped capping caps captain captains capture captured captures
capturing car caramel caramels carat carats caravan caravans card cardinal cardinals cards care
cared career careers careful carefully careless carelessly carer carers cares caress caressed
caresses caressing cargo cargos caribou caribous caring carol caroled caroling carols carp carpet
carpeted carpeting carpets carps carried carrier carriers carries carrot carrots carry carrying cars
cart carted carting carton cartons cartoon cartoons carts carve carved carves carving carvings case
cased cases cash cashed cashes cashing casing casino casinos cask casks cassette cassettes cast
casting castings castle castles casts casual casually casuals cat catch catches catchier catchiest
catching catchy cater catered catering caters cats cattle caught cause caused causes causing cave
caved cavern caverns caves caving caw cawed cawing caws
cease ceased ceases ceasing cedar cedars cede ceded cedes ceding cell cellar cellars cello cellos
cells cement cemented cementing cements cent center centered centering centers centre centres cents
cereal cereals certain certainly
chafe chafed chafes chafing chain chained chaining chains chair chaired chairing chairs chalet
chalets chalk chalked chalking chalks chamber chambers chance chanced chances chancing change
changed changes changing channel channeled channeling channels chant chanted chanting chants chaos
chap chapel chapels chaps char charge charged charges charging charm charmed charming charms charred
charring chars chart charted charting charts chase chased chases chasing chasm chasms chat chats
chatted chatter chattered chattering chatters chatting cheap cheaper cheapest cheaply cheat cheated
cheating cheats check checked checking checks cheek cheeks cheep cheeped cheeping cheeps cheer
cheered cheerily cheering cheers cheery cheese cheeses chef chefs cherish cherished cherishes
cherishing cherries cherry chess chest chestnut chestnuts chests chew chewed chewier chewiest
chewing chews chewy chic chick chicken chickens chicks chide chided chides chiding chief chiefs
child children chili chilies chilis chill chilled chillier chilliest chilling chills chilly chime
chimed chimes chiming chimney chimneys chin china chinned chinning chins chip chipped chipping chips
chirp chirped chirping chirps chisel chiseled chiseling chisels chive chives chocolate chocolates
choice choices choir choirs choke choked chokes choking chomp chomped chomping chomps choose chooses
choosing chop chopped chopping chops chord chords chore chores chorus choruses chose chosen chubbier
chubbiest chubby chuckle chuckled chuckles chuckling chug chugged chugging chugs chum chums chunk
chunked chunkier chunkiest chunking chunks chunky church churches churn churned churning churns
cider ciders cinder cinders cinema cinemas cinnamon circle circled circles circling circus circuses
cite cited cites cities citing city civic civil civilly
clad claim claimed claiming claims clam clamp clamped clamping clamps clams clan clang clanged
clanging clangs clank clanked clanking clanks clans clap clapped clapping claps clash clashed
clashes clashing clasp clasped clasping clasps class classed classes classier classiest classing
classy clatter clattered clattering clatters claw clawed clawing claws clay clays clean cleaned
cleaner cleanest cleaning cleanly cleans clear cleared clearer clearest clearing clearings clearly
clears cleat cleats clef clefs clerk clerks clever cleverer cleverest cleverly clew click clicked
clicking clicks client clients cliff cliffs climb climbed climbing climbs cling clinging clings
clink clinked clinking clinks clip clipped clipping clippings clips cloak cloaked cloaking cloaks
clock clocked clocking clocks clod clods clog clogged clogging clogs clone cloned clones cloning
close closed closely closer closes closest closet closets closing clot cloth clothe clothed clothes
clothing cloths clots clotted clotting cloud clouded cloudier cloudiest clouding clouds cloudy clove
clover clovers cloves clown clowned clowning clowns club clubbed clubbing clubs cluck clucked
clucking clucks clue clued clues cluing clump clumped clumping clumps clumsier clumsiest clumsy
clung
coach coached coaches coaching coal coals coarse coarsely coarser coarsest coast coasted coasting
coasts coat coated coating coatings coats coax coaxed coaxes coaxing cob cobble cobbled cobbles
cobbling cobra cobras cobs cocoa cocoas cocoon cocoons cod coda coddle coddled coddles coddling code
coded codes coding cods coed coeds coffee coffees cog cogs coil coiled coiling coils coin coined
coining coins cola colas cold colder coldest coldly colds collar collars collect collected
collecting collects college colleges colon colons color colored coloring colors colour coloured
colouring colours colt colts column columns coma comas comb combed combing combs come comedies
comedy comes comet comets comfier comfiest comfort comforted comforting comforts comfy comic comics
coming comma command commanded commanding commands commas comment commented commenting comments
commit commits committed committing common commonly communities community companies company compare
compared compares comparing computer computers con concert concerts condor condors cone cones
confirm confirmed confirming confirms conifer conifers connect connected connecting connects conned
conning cons consent consented consenting consents consist consisted consisting consists console
consoled consoles consoling contain contained containing contains content contented contenting
contents contest contested contesting contests control controlled controlling controls convert
converted converting converts coo cooed cooing cook cooked cookie cookies cooking cooks cool cooled
cooler coolers coolest cooling coolly cools coop coops coos coot coots cop cope coped copes copied
copies coping copper coppers cops copy copying coral corals cord cords core cores corgi corgis cork
corked corking corks corn corner cornered cornering corners cornier corniest corns corny correct
corrected correcting correctly corrects cosh cosier cosiest cosmos cost costing costs cosy cot cots
cottage cottages cotton cottons couch couches cough coughed coughing coughs could count counted
counties counting countries country counts county coup couple couples coups course coursed courses
coursing court courted courting courts cousin cousins cove cover covered covering coverings covers
coves covet coveted coveting covets cow cower cowered cowering cowers cowl cowls cows coy coyly
coyote coyotes cozier coziest cozily cozy
crab crabs crack cracked cracker crackers cracking crackle crackled crackles crackling cracks cradle
cradled cradles cradling craft crafted craftier craftiest crafting crafts crafty crag crags cram
crammed cramming cramp cramped cramping cramps crams cranberries cranberry crane craned cranes
craning crank cranked crankier crankiest cranking cranks cranky crash crashed crashes crashing crate
crater craters crates crave craved craves craving cravings crawl crawled crawling crawls crayon
crayons crazier craziest crazily crazy creak creaked creaking creaks cream creamed creamier
creamiest creaming creams creamy crease creased creases creasing create created creates creating
creator creators creature creatures credit credited crediting credits credo creed creeds creek
creeks creep creepier creepiest creeping creeps creepy crepe crepes crept crescent crescents cress
crest crested cresting crests crew crewed crewing crews crib cribs cried cries crime crimes crimp
crimped crimping crimps crises crisis crisp crisped crisper crispest crispier crispiest crisping
crisply crisps crispy criteria criterion critic critics croak croaked croaking croaks crocus
crocuses crook crooks croon crooned crooning croons crop cropped cropping crops cross crossed
crosses crossing crossings crow crowd crowded crowding crowds crown crowned crowning crowns crows
crude crudely cruder crudest cruel crueler cruelest cruelly crumb crumbs crunch crunched crunches
crunchier crunchiest crunching crunchy crush crushed crushes crushing crust crusted crustier
crustiest crusting crusts crusty crux cry crying crystal crystals
cub cube cubed cubes cubic cubing cubs cuddle cuddled cuddles cuddlier cuddliest cuddling cuddly cue
cued cues cuff cuffed cuffing cuffs cuing cull culled culling culls cult cults cup cupped cupping
cups cur curb curbed curbing curbs curd curds cure cured cures curing curio curios curl curled
curlier curliest curling curls curly current currents curries curry curs curse cursed curses cursing
curt curtly curve curved curves curving cushion cushioned cushioning cushions cusp cusps custom
customs cut cute cutely cuter cutest cuts cutting cuttings
cycle cycled cycles cycling
czar czars
dab dabbed dabbing dabble dabbled dabbles dabbling dabs dace dad daddies daddy dads daft dafter
daftest dagger daggers daily daintier daintiest dainty dairies dairy dais daisies daisy dale dales
dallied dallies dally dallying dam damage damaged damages damaging dame dames dammed damming damp
dampen dampened dampening dampens damper dampest dams dance danced dancer dancers dances dancing
danger dangers dangle dangled dangles dangling dank danker dankest dapple dappled dapples dappling
dare dared dares daring dark darken darkened darkening darkens darker darkest darkly darn darned
darning darns dart darted darting darts dash dashed dashes dashing data date dated dates dating daub
daubed daubing daubs daughter daughters daunt daunted daunting daunts dawdle dawdled dawdles
dawdling dawn dawned dawning dawns day days daze dazed dazes dazing dazzle dazzled dazzles dazzling
dead deaden deadened deadening deadens deader deadest deadlier deadliest deadly deaf deafen deafened
deafening deafens deafer deafest deal dealer dealers dealing deals dealt dean deans dear dearer
dearest dearly dears death deaths debate debated debates debating debt debts decade decades decal
decals decay decayed decaying decays december decent decently decide decided decides deciding
decision decisions deck decked decking decks declare declared declares declaring decline declined
declines declining decode decoded decodes decoding decor decorate decorated decorates decorating
decoy decoys decree decreed decreeing decrees dedicate dedicated dedicates dedicating deduce deduced
deduces deducing deed deeds deem deemed deeming deems deep deepen deepened deepening deepens deeper
deepest deeply deer defeat defeated defeating defeats defend defended defending defends defense
defenses defer deferred deferring defers defied defies define defined defines defining deflate
deflated deflates deflating defrost defrosted defrosting defrosts deft deftly defy defying degree
degrees deign deigned deigning deigns deities deity delay delayed delaying delays delete deleted
deletes deleting deli delight delighted delighting delights delis deliver delivered delivering
delivers dell dells delta deltas delude deluded deludes deluding delve delved delves delving demand
demanded demanding demands demo demon demons demos demote demoted demotes demoting den denied denies
denim denote denoted denotes denoting dens dense densely denser densest dent dental dented denting
dentist dentists dents deny denying depart departed departing departs depend depended depending
depends deploy deployed deploying deploys depot depots depth depths deride derided derides deriding
derive derived derives deriving descend descended descending descends desert deserted deserting
deserts deserve deserved deserves deserving design designed designing designs desire desired desires
desiring desist desisted desisting desists desk desks dessert desserts destroy destroyed destroying
destroys detail detailed detailing details detain detained detaining detains detect detected
detecting detects deter deterred deterring deters detest detested detesting detests development
developments device devices devil devils devote devoted devotes devoting dew dewier dewiest dewy
dial dialed dialing dials diamond diamonds diaries diary dice diced dices dicing dictate dictated
dictates dictating did die died dies diesel diesels diet dieted dieting diets differ differed
difference differences different differently differing differs dig digging digit digits digs dilate
dilated dilates dilating dill dills dilute diluted dilutes diluting dim dime dimes dimly dimmed
dimmer dimmest dimming dims din dinar dinars dine dined diner diners dines ding dinged dingier
dingiest dinging dings dingy dining dinner dinners dins dint dints diode diodes dip dipped dipping
dips dire direct directed directing directly director directors directs direr direst dirt dirtier
dirtiest dirty dis disc discs dish dished dishes dishing disk disks dissent dissented dissenting
dissents distant distantly ditch ditched ditches ditching dither dithered dithering dithers ditties
ditto ditty diva divas dive dived diver divers dives divide divided divides dividing divine divinely
diving dizzier dizziest dizzy
doc dock docked docking docks doctor doctored doctoring doctors dodge dodged dodges dodging dodo
dodos doe doer doers does dog dogged dogs doing dole doled doles doling doll dollar dollars dolls
dolly dolt dolts dome domes don donate donated donates donating done dong donkey donkeys donned
donning donor donors dons donut donuts doodle doodled doodles doodling doom doomed dooming dooms
door doors dope doped dopes doping dork dory dose dosed doses dosing dot dote doted dotes doting
dots dotted dotting dotty double doubled doubles doubling doubt doubted doubting doubts dough doughs
dour douse doused douses dousing dove doves down downed downing downs downy doze dozed dozen dozens
dozes dozing
drab draft drafted drafting drafts drag dragged dragging dragon dragons drags drain drained draining
drains drake drakes dram drama dramas drams drank drape draped drapes draping drat draw drawer
drawers drawing drawings drawl drawled drawling drawls drawn draws dread dreaded dreading dreads
dream dreamed dreamier dreamiest dreamily dreaming dreams dreamt dreamy drearier dreariest dreary
dredge dredged dredges dredging dregs drench drenched drenches drenching dress dressed dresser
dressers dresses dressing dressings drew dribble dribbled dribbles dribbling dried drier dries
driest drift drifted drifting drifts drill drilled drilling drills drily drink drinking drinks drip
dripped dripping drips drive driven driver drivers drives driving drizzle drizzled drizzles
drizzling droll drone droned drones droning drool drooled drooling drools droop drooped drooping
droops drop dropped dropping drops drove drown drowned drowning drowns drowsier drowsiest drowsy
drug drugs drum drummed drumming drums drunk dry dryer dryers drying dryly
dual dub dubbed dubbing dubs duck ducked ducking ducks duct ducts dud duds due duel dueled dueling
duels dues duet duets dug duh duke dukes dull dulled duller dullest dulling dulls duly dumb dumber
dumbest dummies dummy dump dumped dumping dumps dunce dunces dune dunes dunk dunked dunking dunks
duo duos dupe duped dupes duping during dusk duskier duskiest dusky dust dusted dustier dustiest
dusting dusts dusty duties duty
dwarf dwarfed dwarfing dwarfs dwarves dwell dwelled dwelling dwellings dwells dwelt
dye dyed dyeing dyes dying
each eager eagerly eagle eagles ear earl earlier earliest earls early earmuff earmuffs earn earned
earner earners earnest earnestly earning earnings earns earring earrings ears earth earthier
earthiest earths earthy ease eased easel easels eases easier easiest easily easing east eastern easy
eat eaten eater eaters eating eats eave eaves
ebb ebbed ebbing ebbs ebony
echo echoed echoes echoing eco economies economy
eddies eddy edge edged edges edgier edgiest edging edgy edit edited editing editor editors edits
education educations
eel eels eerie eerier eeriest eerily
effect effected effecting effects effort efforts
egg egged egging eggs ego egos
eider eight eighteen eighties eights eighty either
eject ejected ejecting ejects
eke eked ekes eking
eland elands elapse elapsed elapses elapsing elate elated elates elating elbow elbowed elbowing
elbows elder elderly elders eldest elect elected electing elects elegies elegy element elements
elevate elevated elevates elevating eleven elevens elf elfin elite elites elk elks ell ells elm elms
elope eloped elopes eloping else elude eluded eludes eluding elves
email emailed emailing emails emanate emanated emanates emanating embark embarked embarking embarks
embed embedded embedding embeds ember embers emerald emeralds emerge emerged emerges emerging emir
emit emits emitted emitting emo emote emoted emotes emoting emptied emptier empties emptiest empty
emptying emu emus
enable enabled enables enabling enact enacted enacting enacts enamel enameled enameling enamels
enchant enchanted enchanting enchants encode encoded encodes encoding encore encores end endear
endeared endearing endears ended ending endings endless endlessly endorse endorsed endorses
endorsing endow endowed endowing endows ends endure endured endures enduring enemies enemy energies
energy engage engaged engages engaging engine engineer engineered engineering engineers engines
enjoy enjoyed enjoying enjoys enlist enlisted enlisting enlists enmity ennui enough enrage enraged
enrages enraging enrol ensue ensued ensues ensuing ensure ensured ensures ensuring entail entailed
entailing entails enter entered entering enters entertain entertained entertaining entertains entice
enticed entices enticing entire entirely entities entity entreat entreated entreating entreats
entree entrees entries entry envied envies envy envying
eon eons
epic epics
equal equaled equaling equally equals equip equipped equipping equips
era eras erase erased erases erasing ere erect erected erecting erects ergo ermine ermines erne
ernes erode eroded erodes eroding err errand errands errant erred erring error errors errs erst
erupt erupted erupting erupts
escape escaped escapes escaping escort escorted escorting escorts espy essay essays essence essences
estate estates esteem esteemed esteeming esteems ester esters estimate estimated estimates
estimating
eta etch etched etches etching eternal eternally eternity ether ethic ethics ethos
euro euros
evade evaded evades evading eve even evening evenings evenly evens event events ever evergreen
evergreens every eves evict evicted evicting evicts evidence evidenced evidences evidencing evil
evilly evils evoke evoked evokes evoking
ewe ewer ewes
exact exactly exalt exalted exalting exalts exam example examples exams exceed exceeded exceeding
exceeds excel excelled excelling excels except excite excited excites exciting excuse excused
excuses excusing exert exerted exerting exerts exhale exhaled exhales exhaling exile exiled exiles
exiling exist existed existing exists exit exited exiting exits expand expanded expanding expands
expect expected expecting expects expel expelled expelling expels experience experienced experiences
experiencing experiment experimented experimenting experiments expert expertly experts expire
expired expires expiring explore explored explores exploring export exported exporting exports
extend extended extending extends extra extras exult exulted exulting exults
eye eyed eyeing eyelet eyelets eyelid eyelids eyes
fable fables fabric fabrics face faced faces facet facets facing fact factor factored factoring
factors facts fad fade faded fades fading fads fail failed failing fails failure failures faint
fainted fainter faintest fainting faintly faints fair fairer fairest fairies fairly fairs fairy
faith faiths fake faked fakes faking fall fallen falling falls false falsely falser falsest falter
faltered faltering falters fame families family famous famously fan fancied fancier fancies fanciest
fancy fancying fang fangs fanned fanning fans far fare fared fares faring farm farmed farmer farmers
farming farms farther farthest fast fasted fasten fastened fastening fastens faster fastest fasting
fasts fat fatal fatally fate fates father fathered fathering fathers fats fatten fattened fattening
fattens fatter fattest fatty fault faulted faulting faults faun fauns faux favor favored favoring
favors fawn fawned fawning fawns fax faxed faxes faxing faze fazed fazes fazing
fear feared fearing fearless fears feast feasted feasting feasts feat feather feathered feathering
feathers feats feature featured features featuring fed fee feeble feebler feeblest feed feeder
feeders feeding feeds feel feeler feelers feeling feelings feels fees feet feign feigned feigning
feigns feint feints feline felines fell felled felling fellow fellows fells felt fen fence fenced
fences fencing fend fended fender fenders fending fends fennel fennels fens feral fern ferns ferret
ferrets ferried ferries ferry ferrying fest fester festered festering festers festival festivals
festive feta fetch fetched fetches fetching fete feted fetes feting fetter fettered fettering
fetters feud feuds fever fevers few fewer fewest fey fez
fiat fib fibbed fibbing fiber fibers fibs fiddle fiddled fiddles fiddling fief fiefs field fielded
fielding fields fiend fiends fierce fiercely fiercer fiercest fiery fife fifes fifteen fifth fifths
fifties fifty fig fight fighting fights figs figure figured figures figuring filch filched filches
filching file filed files filing fill filled fillet fillets filling fillings fills film filmed
filming films filmy filter filtered filtering filters filth filthier filthiest filthy fin final
finale finales finally finch finches find finding findings finds fine fined finely finer fines
finest finger fingers fining finish finished finishes finishing finite fins fir fire fired firelight
fireman firemen fireplace fireplaces fires fireside firesides firewood firing firm firmer firmest
firmly firs first firstly fish fished fisherman fishermen fishes fishier fishiest fishing fishy fist
fists fit fits fitted fitter fittest fitting fittings five fives fix fixed fixes fixing fizz fizzed
fizzes fizzier fizziest fizzing fizzle fizzled fizzles fizzling fizzy
fjord fjords
flab flag flagged flagging flags flail flailed flailing flails flair flak flake flaked flakes
flakier flakiest flaking flaky flame flamed flames flaming flan flank flanked flanking flanks
flannel flannels flans flap flapped flapping flaps flare flared flares flaring flash flashed flashes
flashier flashiest flashing flashy flask flasks flat flatly flats flatten flattened flattening
flattens flatter flattered flattering flatters flattest flavor flavored flavoring flavors flaw
flawed flawing flaws flax flay flayed flaying flays flea fleas fleck flecked flecking flecks fled
flee fleece fleeced fleeces fleecing fleeing flees fleet fleets flesh fleshed fleshes fleshing flew
flex flexed flexes flexing flick flicked flicker flickered flickering flickers flicking flicks flier
fliers flies flight flights flimsier flimsiest flimsy fling flinging flings flip flipped flipping
flips flirt flirted flirting flirts flit flits flitted flitting float floated floating floats flock
flocked flocking flocks floe floes flog flogged flogging flogs flood flooded flooding floods floor
floored flooring floors flop flopped floppier floppiest flopping floppy flops flora floral floss
flossed flosses flossing flour floured flouring flours flow flowed flower flowered flowering flowers
flowing flown flows flu flub flubbed flubbing flubs flue flues fluff fluffed fluffier fluffiest
fluffing fluffs fluffy fluid fluids fluke flukes flung flurried flurries flurry flurrying flush
flushed flushes flushing flute fluted flutes fluting flutter fluttered fluttering flutters flux fly
flyer flyers flying
foal foals foam foamed foamier foamiest foaming foams foamy focus focused focuses focusing foe foes
fog fogged foggier foggiest fogging foggy fogs fogy foil foiled foiling foils foist foisted foisting
foists fold folded folder folders folding folds folk folks follies follow followed following follows
folly fond fonder fondest fondly font fonts food foods fool fooled fooling fools foot footed footing
for forage foraged forages foraging forbade forbid forbidden forbidding forbids force forced forces
forcing ford forded fording fords fore forecast forecasting forecasts foreign foresaw foresee
foreseeing foreseen foresees forest forester foresters forests forever forgave forge forged forges
forget forgets forgetting forging forgive forgiven forgives forgiving forgot forgotten fork forked
forking forks form formal formally formed former formerly forming forms fort forte forth forties
forts forty forum forums foster fostered fostering fosters fought foul fouled fouler foulest fouling
fouls found founded founding founds four fours fourth fourths fowl fowls fox foxes
frail frailer frailest frame framed frames framing frank franker frankest frankly fraud fray frayed
fraying frays freak freaked freaking freaks free freed freeing freely freer frees freest freeze
freezer freezers freezes freezing fresh freshen freshened freshening freshens fresher freshest
freshly fret frets fretted fretting friar friars fridge fridges fried friend friendlier friendliest
friendly friends fries frigid frill frills fringe fringed fringes fringing friskier friskiest frisky
fritter frittered frittering fritters fro frock frocks frog frogs from frond fronds front fronted
fronting fronts frost frostbite frosted frostier frostiest frosting frosts frosty froth frothed
frothing froths frown frowned frowning frowns froze frozen fruit fruitier fruitiest fruits fruity
fry frying
fudge fudged fudges fudging fuel fueled fueling fuels full fuller fullest fully fumble fumbled
fumbles fumbling fume fumed fumes fuming fun function functioned functioning functions fund funded
funding funds fungi fungus funk funnier funniest funny fur furies furl furled furling furls furrier
furriest furrow furrows furry furs further furthest fury fuse fused fuses fusing fuss fussed fusses
fussier fussiest fussing fussy future futures fuzz fuzzier fuzziest fuzzy
gab gable gables gad gaff gaffs gag gaga gagged gagging gags gaily gain gained gaining gains gait
gaits gal gala galas galaxies galaxy gale gales gall galled galling gallop galloped galloping
gallops galls gals gamble gambled gambles gambling game gamed games gaming gamy gander ganders gang
ganged ganging gangs gannet gannets gap gape gaped gapes gaping gaps garage garages garb garden
gardened gardening gardens gargle gargled gargles gargling garland garlands garner garnered
garnering garners garnet garnets garret garrets garter garters gas gases gash gashed gashes gashing
gasp gasped gasping gasps gate gates gather gathered gathering gatherings gathers gauge gauged
gauges gauging gaunt gauze gave gawk gawked gawking gawks gaze gazed gazes gazing
gear geared gearing gears gecko geckos gee geek geeks geese gel gelled gelling gels gem gems gene
genera generate generated generates generating genes genie genies genre genres gent genteel gentle
gentleman gentlemen gentler gentlest gently gents genus germ germs get gets getting geyser geysers
ghost ghosts
giant giants giddier giddiest giddy gift gifted gifting gifts gig giggle giggled giggles giggling
gigs gild gilded gilding gilds gill gills gilt gin ginger gingerbread gins gird girded girding girds
girl girls girth gist give given gives giving
glacier glaciers glad gladder gladdest glade glades gladly glance glanced glances glancing gland
glands glare glared glares glaring glass glasses glassier glassiest glassy glaze glazed glazes
glazing gleam gleamed gleaming gleams glean gleaned gleaning gleans glee glen glens glib glide
glided glider gliders glides gliding glimmer glimmered glimmering glimmers glint glinted glinting
glints glisten glistened glistening glistens glitter glittered glittering glitters gloat gloated
gloating gloats glob globe globes globs gloom gloomier gloomiest gloomily gloomy glories glory gloss
glossed glosses glossier glossiest glossing glossy glove gloved gloves gloving glow glowed glower
glowered glowering glowers glowing glows glue glued glues gluing glum glumly glummer glummest glut
glyph glyphs
gnat gnats gnaw gnawed gnawing gnaws gnome gnomes gnu gnus
goad goaded goading goads goal goals goat goats gob gobble gobbled gobbles gobbling goblet goblets
goblin goblins god gods goes going gold golden golds golf gone gong gongs goo good goodies goodness
goods gooey goof goofed goofier goofiest goofing goofs goofy goon goons goose gore gored gores gorge
gorged gorges gorging goring gory gosh gossip gossiped gossiping gossips got gotten gouge gouged
gouges gouging gourd gourds government governments gown gowns
grab grabbed grabbing grabs grace graced graces gracing grade graded grades grading graft grafted
grafting grafts grain grains gram grams grand grandchild grandchildren grander grandest grandly
granite granites grant granted granting grants grape grapes graph graphs grasp grasped grasping
grasps grass grassier grassiest grassy grate grated grates grating grave gravely graver graves
gravest gravy gray grayer grayest grays graze grazed grazes grazing grease greased greases greasier
greasiest greasing greasy great greater greatest greatly greedier greediest greedy green greener
greenery greenest greens greet greeted greeting greetings greets grew grey greyer greyest greys grid
griddle griddles grids grief grieve grieved grieves grieving grill grilled grilling grills grim
grime grimier grimiest grimly grimmer grimmest grimy grin grind grinding grinds grinned grinning
grins grip gripe griped gripes griping gripped gripping grips grit grits gritted grittier grittiest
gritting gritty groan groaned groaning groans grog groom groomed grooming grooms groovier grooviest
groovy grope groped gropes groping gross grosser grossest grossly grotto grottos ground grounded
grounding grounds group grouped grouping groups grove groves grow growing growl growled growling
growls grown grows grub grubbier grubbiest grubby grubs gruel gruff gruffer gruffest gruffly
grumpier grumpiest grumpy grunt grunted grunting grunts
guard guarded guarding guards guess guessed guesses guessing guest guests guff guide guided guides
guiding guild guilds guilt guiltier guiltiest guilty guitar guitars gulf gulfs gull gullies gulls
gully gulp gulped gulping gulps gum gummed gumming gums gun guns guru gurus gush gushed gushes
gushing gust gusted gustier gustiest gusting gusto gusts gusty gut guts gutted gutter gutters
gutting guy guys
gym gyms
habit habits hack hacked hacking hacks had haft hafts hag hags hail hailed hailing hails hailstone
hailstones hair hairier hairiest hairs hairy hale half halfway hall halls halo halos halt halted
halting halts halve halves ham hamlet hamlets hammer hammered hammering hammers hamper hampered
hampering hampers hams hand handed handier handiest handily handing handle handled handles handling
hands handy hang hangar hangars hanged hanger hangers hanging hangs happen happened happening
happens happier happiest happily happy harass harassed harasses harassing harbor harbored harboring
harbors hard harden hardened hardening hardens harder hardest hardier hardiest hardly hardy hare
hares hark harked harking harks harm harmed harming harmless harmlessly harms harness harnessed
harnesses harnessing harp harped harping harps harsh harsher harshest harshly hart harts harvest
harvested harvesting harvests has hash hashed hashes hashing hassle hassled hassles hassling hasten
hastened hastening hastens hastier hastiest hastily hasty hat hatch hatched hatches hatching hate
hated hates hath hating hatred hats hatter hatters haul hauled hauling hauls haunt haunted haunting
haunts have haven havens haves having haw hawk hawks hay haze hazel hazels hazes hazier haziest hazy
head headed header headers heading headings heads heal healed healer healers healing heals health
healthier healthiest healthy heap heaped heaping heaps hear heard hearing hearings hears heart
hearth hearths heartier heartiest heartily heartless hearts hearty heat heated heater heaters heath
heaths heating heats heave heaved heaven heavens heaves heavier heaviest heavily heaving heavy heck
heckle heckled heckles heckling hedge hedged hedges hedging heed heeded heeding heedless heeds heel
heeled heeling heels heft hefted heftier heftiest hefting hefts hefty height heights heir heirs held
hell hello hellos helm helmet helmets helms help helped helper helpers helping helpings helpless
helplessly helps hem hemmed hemming hemp hems hen hence hens her herb herbal herbs herd herded
herding herds here herein hereto hermit hermits hero heroes heroic heroically heron herons hers
herself hesitate hesitated hesitates hesitating hew hewing hewn hews hex hexed hexes hexing hey
hibernate hibernated hibernates hibernating hid hidden hide hides hiding hie hied hies high higher
highest highly highs hike hiked hikes hiking hill hillier hilliest hills hillside hillsides hilly
hilt hilts him himself hinder hindered hindering hinders hinge hinged hinges hinging hint hinted
hinting hints hip hippo hippos hips hire hired hires hiring his hiss hissed hisses hissing histories
history hit hitch hitched hitches hitching hits hitting hive hives
hmm
hoar hoard hoarded hoarding hoards hoarse hoarsely hoarser hoarsest hoary hoax hoaxed hoaxes hoaxing
hob hobbies hobble hobbled hobbles hobbling hobby hobo hobos hobs hock hockey hocks hoe hoed hoeing
hoes hog hogged hogging hogs hoist hoisted hoisting hoists hold holding holdings holds hole holed
holes holiday holidays holier holiest holing holler hollered hollering hollers hollies hollow
hollowed hollowing hollows holly holy home homes homey hon hone honed hones honest honestly honey
honeys honing honk honked honking honks honor honored honoring honors hood hooded hoodie hoodies
hoods hoof hoofed hoofing hoofs hook hooked hooking hooks hoop hooped hooping hoops hoot hooted
hooting hoots hooves hop hope hoped hopes hoping hopped hopping hops horde hordes horn horned hornet
hornets horns horror horrors horse horsed horses horsing hose hosed hoses hosing hospital hospitals
host hosted hostel hostels hosting hosts hot hotel hotels hotly hotter hottest hound hounded
hounding hounds hour hourly hours house housed houses housing hover hovered hovering hovers how
however howl howled howling howls
hub hubs huddle huddled huddles huddling hue hues huff huffed huffing huffs hug huge hugely huger
hugest hugged hugging hugs huh hula hulk hulks hull hulls hum human humans humble humbler humblest
humbly humid hummed humming humor humored humoring humors hump humps hums hundred hundreds hung
hunger hungered hungering hungers hungrier hungriest hungrily hungry hunk hunks hunt hunted hunter
hunters hunting hunts hurdle hurdled hurdles hurdling hurl hurled hurling hurls hurried hurries
hurry hurrying hurt hurting hurtle hurtled hurtles hurtling hurts husband husbands hush hushed
hushes hushing husk huskier huskies huskiest husks husky hustle hustled hustles hustling hut huts
hyena hyenas hymn hymns hype hyped hypes hyping
iamb
ibex ibis ibises
ice iceberg icebergs iced ices icicle icicles icier iciest icily icing icings ick icky icon icons
icy
idea ideal ideally ideals ideas idiom idioms idiot idiots idle idled idler idlers idles idlest
idling idly idol idols ids
iffy ifs
igloo igloos ignite ignited ignites igniting ignore ignored ignores ignoring
ilk ill illness ills
image imaged images imagine imagined imagines imaging imagining imitate imitated imitates imitating
immune imp implied implies imply implying import important importantly imported importing imports
impose imposed imposes imposing impress impressed impresses impressing imps
inane inch inched inches inching include included includes including indeed indent indented
indenting indents index indexed indexes indexing indices indoor indoors industries industry inept
inert inertia infant infants infer inferred inferring infers infest infested infesting infests info
inform information informed informing informs inhale inhaled inhales inhaling inherit inherited
inheriting inherits initial initialed initialing initially initials initiate initiated initiates
initiating ink inked inking inks inky inland inlay inlays inlet inlets inmate inmates inn innate
inner inns input inputs ins insane insect insects insert inserted inserting inserts inset inside
insides insist insisted insisting insists inspire inspired inspires inspiring install installed
installing installs instant instantly instants instead instep insteps insult insulted insulting
insults insure insured insures insuring intact intend intended intending intends intense intensely
intent intently inter interest interested interesting interests interior interiors intern internal
internally interned interning interns interred interring inters interview interviewed interviewing
interviews into intone intoned intones intoning invent invented inventing invents invert inverted
inverting inverts invest invested investing invests invite invited invites inviting
ion ions iota iotas
irate ire iris irises irk irked irking irks iron ironed ironies ironing irons irony irritate
irritated irritates irritating
island islands isle isles islet islets isolate isolated isolates isolating issue issued issues
issuing
itch itched itches itchier itchiest itching itchy item items iterate iterated iterates iterating its
itself
ivies ivories ivory ivy
jab jabbed jabbing jabs jacket jackets jade jaded jades jail jailed jailing jails jam jamb jambs
jammed jamming jams jangle jangled jangles jangling january jar jarred jarring jars jaw jaws jay
jays jazz jazzier jazziest jazzy
jeans jeep jeeps jeer jeered jeering jeers jellies jelly jerk jerked jerking jerks jersey jerseys
jest jested jester jesters jesting jests jet jets jetted jetties jetting jetty jewel jewels
jibe jibes jig jigged jigging jiggle jiggled jiggles jiggling jigs jilt jilted jilting jilts jingle
jingled jingles jingling jinx jinxed jinxes jinxing jive jived jives jiving
job jobs jock jocks jog jogged jogging jogs join joined joining joins joint joints joke joked joker
jokers jokes joking jollier jolliest jolly jolt jolted jolting jolts jostle jostled jostles jostling
jot jots jotted jotting joust jousted jousting jousts jowl jowls joy joys
judge judged judges judging judo jug juggle juggled juggles juggling jugs juice juices juicier
juiciest juicy jumble jumbled jumbles jumbling jumbo jump jumped jumper jumpers jumpier jumpiest
jumping jumps jumpy jungle jungles junk juries juror jurors jury just jut jute juts jutted jutting
kale karma kart karts kayak kayaks
kebab kebabs keel keeled keeling keels keen keener keenest keenly keep keeper keepers keeping keeps
keg kegs kelp ken kennel kennels kept kerb kernel kernels kettle kettles key keyed keying keys
khaki
kick kicked kicking kicks kid kidded kidding kids kill killed killing kills kiln kilns kilt kilts
kin kind kinder kindest kindle kindled kindles kindling kindly kinds king kingdom kingdoms kings
kink kinked kinking kinks kiosk kiosks kiss kissed kisses kissing kit kitchen kitchens kite kites
kith kits kitten kittens kitties kitty kiwi kiwis
knack knacks knead kneaded kneading kneads knee kneel kneeling kneels knees knell knells knelt knew
knife knifed knifing knight knights knit knits knitted knitting knives knob knobs knock knocked
knocking knocks knoll knolls knot knots knotted knotting know knowing known knows
koala koalas koi
lab label labeled labeling labels labor labored laboring labors labs lace laced laces lacier laciest
lacing lack lacked lacking lacks lacy lad ladder ladders laden ladies ladle ladled ladles ladling
lads lady lag lager lagers lagged lagging lagoon lagoons lags laid lain lair lairs lake lakes lama
lamas lamb lambs lame lament lamented lamenting laments lamer lamest lamp lamps lance lanced lances
lancing land landed landing landings lands lane lanes language languages lank lankier lankiest lanky
lantern lanterns lap lapel lapels lapped lapping laps lapse lapsed lapses lapsing larch larches lard
larded larder larders larding lards large largely larger largest lark larks larva larvae laser
lasers lash lashed lashes lashing lass lasses lasso lassoed lassoing lassos last lasted lasting
lastly lasts latch latched latches latching late lately latent later lateral latest lath lathe
lather lathered lathering lathers lathes latte latter lattes lattice lattices laugh laughed laughing
laughs launch launched launches launching lava law lawn lawns laws lawyer lawyers lax lay layer
layered layering layers laying lays laze lazed lazes lazier laziest lazily lazing lazy
lea lead leaden leader leaders leading leads leaf leafed leafier leafiest leafing leafless leafs
leafy league leagues leak leaked leakier leakiest leaking leaks leaky lean leaned leaner leanest
leaning leans leant leap leaped leaping leaps leapt learn learned learner learners learning learns
learnt leas lease leased leases leash leashed leashes leashing leasing least leave leaven leavened
leavening leavens leaves leaving led ledge ledger ledgers ledges lee leech leeched leeches leeching
leek leeks leer leered leering leers leery lees left leg legal legally legend legends legged legging
legs lei leis lemon lemonade lemonades lemons lemur lemurs lend lender lenders lending lends length
lengthier lengthiest lengths lengthy lens lenses lent lentil lentils less lessee lessees lessen
lessened lessening lessens lesser lesson lessons lest let lethal lets letter lettered lettering
letters letting lettuce lettuces level leveled leveling levels lever levered levering levers lewd
liaise liaised liaises liaising liar liars libraries library lice lick licked licking licks lid lido
lidos lids lie lied lien liens lies lieu life lifeless lifer lifers lift lifted lifting lifts light
lighted lighter lightest lighting lightly lights like liked likelier likeliest likely liken likened
likening likens likes liking lilac lilacs lilies lilt lilted lilting lilts lily limb limbs lime
limes limit limited limiting limits limp limped limper limpest limping limps limy line linear lined
linen linens liner liners lines linger lingered lingering lingers lining linings link linked linking
links lint lion lions lip lips liquid liquids lira liras lisp lisped lisping lisps list listed
listen listened listener listeners listening listens listing listings lists lit lite liter literal
literally liters lithe litre litres litter littered littering litters little littler littlest live
lived livelier liveliest lively liver livers lives livid living livings lizard lizards
llama llamas
load loaded loading loads loaf loafed loafing loafs loam loams loan loaned loaning loans loath
loaves lob lobbed lobbied lobbies lobbing lobby lobbying lobe lobes lobs local locally locals locate
located locates locating loch lochs lock locked locker lockers locket lockets locking locks loco
lode lodes lodge lodged lodges lodging loft lofted loftier loftiest lofting lofts lofty log logged
logging logic logo logos logs loin loins loiter loitered loitering loiters loll lolled lolling lolls
lone lonelier loneliest lonely loner loners long longed longer longest longing longings longs loo
look looked looking looks loom loomed looming looms loon loons loop looped looping loops loopy loos
loose loosed loosely loosen loosened loosening loosens looser looses loosest loosing loot looted
looting loots lop lope loped lopes loping lopped lopping lops lord lordly lords lore lose loser
losers loses losing loss losses lost lot lotion lotions lots lotus lotuses loud louder loudest
loudly lounge lounged lounges lounging louse lousier lousiest lousy lout louts love loved lovelier
loveliest lovely lover lovers loves loving lovingly low lower lowered lowering lowers lowest lowlier
lowliest lowly lows lox loyal loyally
lucid luck luckier luckiest luckily lucky lug luge luges lugged lugging lugs lull lullabies lullaby
lulled lulling lulls lump lumped lumpier lumpiest lumping lumps lumpy lunar lunch lunched lunches
lunching lung lunge lunged lunges lunging lungs lurch lurched lurches lurching lure lured lures
luring lurk lurked lurking lurks lush lusher lushest lust lusted lusting lusts lute lutes luxe
lye lying lynx lynxes lyre lyres lyric lyrics
mace maces machine machined machines machining macro macros mad madam madams madden maddened
maddening maddens madder maddest made madly magi magic magma magnet magnets maid maiden maidens
maids mail mailed mailing mails maim maimed maiming maims main mainly mains maize major majored
majoring majors make maker makers makes making male males mall mallet mallets malls malt malts mama
mamas mammal mammals mammoth mammoths man manage managed manages managing mane manes manger mangers
mangle mangled mangles mangling mango mangoes mania manly manna manned manner manners manning manor
manors mans manse manses mantel mantels mantle mantles many map maple maples mapped mapping maps mar
marble marbles march marched marches marching mare mares margin margins marina marinas marine
marines mark marked marker markers market marketed marketing markets marking markings marks maroon
maroons marred married marries marring marrow marrows marry marrying mars marsh marshes mart marten
martens marts marvel marveled marveling marvels mash mashed mashes mashing mask masked masking masks
mason masons mass massed masses massing mast master mastered mastering masters masts mat match
matched matches matching mate mated material materials mates math mating mats matte matted matter
mattered mattering matters matting mattress mattresses mature matured matures maturing maul mauled
mauling mauls max may maybe mayo mayor mayors maze mazes
mead meadow meadows meads meal meals mealy mean meander meandered meandering meanders meaner meanest
meaning meanings means meant measure measured measures measuring meat meatier meatiest meats meaty
medal medals meddle meddled meddles meddling media meditate meditated meditates meditating medium
mediums medley medleys meek meeker meekest meekly meet meeting meetings meets meh meld melded
melding melds melee melees mellow mellowed mellower mellowest mellowing mellows melodies melody
melon melons melt melted melting melts member members meme memes memo memories memory memos men
menace menaced menaces menacing mend mended mending mends mental mentally mention mentioned
mentioning mentions mentor mentored mentoring mentors menu menus meow meowed meowing meows mercies
mercy mere merely meres merge merged merges merging merit merited meriting merits merrier merriest
merrily merry mesa mesas mesh meshed meshes meshing mess message messages messed messes messier
messiest messing messy met metal metals mete meted meteor meteors meter meters metes method methods
meting metre metres metro metros mettle mew mewed mewing mewl mewled mewling mewls mews
mic mica mice mid middle middles midi midnight midnights midst midwinter mien miens might mightier
mightiest mighty migrate migrated migrates migrating mild milder mildest mildly mile miles milk
milked milkier milkiest milking milks milky mill milled miller millers milling million millions
mills mime mimed mimes mimic mimicked mimicking mimics miming mince minced minces mincing mind
minded minding minds mine mined miner mineral minerals miners mines mingle mingled mingles mingling
mini minimal minimum minimums mining minis minister ministers mink minks minnow minnows minor minors
mint minted mintier mintiest minting mints minty minus minute minutely minutes mire mired mires
miring mirror mirrored mirroring mirrors mirth miser misers mislead misleading misleads misled miss
missed misses missing mission missions mist mistake mistaken mistakes mistaking misted mistier
mistiest misting mistletoe mistook mists misty misunderstand misunderstanding misunderstands
misunderstood mite miter miters mites mitre mitres mitt mitten mittens mitts mix mixed mixer mixers
mixes mixing
moan moaned moaning moans moat moats mob mobbed mobbing mobs mock mocked mocking mocks mod mode
model modeled modeling models modem modems modern modes modest modestly moist moisten moistened
moistening moistens moister moistest mojo molar molars mold molded molding molds mole moles moll
molls molt molted molten molting molts mom moment moments moms money monk monkey monkeys monks mono
monster monsters month months moo mood moodier moodiest moods moody mooed mooing moon moonbeam
moonlight moonlit moons moor moored mooring moors moos moose moot mooted mooting moots mop mope
moped mopes moping mopped mopping mops moral morally morals more morning mornings morsel morsels
mortal mortals mosaic mosaics mosh moshed moshes moshing moss mosses mossier mossiest mossy most
mostly mote motel motels motes moth mother mothered mothering mothers moths motif motifs motion
motioned motioning motions motor motored motoring motors motto mottoes mottos moult moulted moulting
moults mound mounds mount mountain mountains mounted mounting mounts mourn mourned mourning mourns
mouse mouth mouthed mouthing mouths move moved mover movers moves movie movies moving mow mowed
mower mowers mowing mown mows
much muck mucked mucking mucks mud muddied muddier muddies muddiest muddle muddled muddles muddling
muddy muddying muff muffin muffins muffle muffled muffles muffling muffs mug mugged mugging mugs
mule mules mull mulled mulling mulls mum mumble mumbled mumbles mumbling mummies mummy mums munch
munched munches munching mural murals murk murkier murkiest murky murmur murmured murmuring murmurs
muscle muscled muscles muscling muse mused muses museum museums mush mushier mushiest mushy music
musing musk mussel mussels must muster mustered mustering musters mustier mustiest musty mutate
mutated mutates mutating mute muted mutes muting mutt mutter muttered muttering mutters mutton mutts
mutual mutually
myrrh myself myth myths
naan nab nabbed nabbing nabs nag nagged nagging nags nah nail nailed nailing nails naive naked name
named names naming nan nannies nanny nans nap nape napes napkin napkins napped napping naps narrate
narrated narrates narrating narrow narrowed narrower narrowest narrowing narrowly narrows nary nasal
nastier nastiest nastily nasty natal nation nations native natives natter nattered nattering natters
natty natural naturally nature natures naughtier naughtiest naughty naval nave naves navies navy nay
neap near nearby neared nearer nearest nearing nearly nears neat neaten neatened neatening neatens
neater neatest neatly neatness neck necks nectar nectars nee need needed needier neediest needing
needle needled needles needless needling needs needy negate negated negates negating neither neon
neons nephew nephews nerd nerdier nerdiest nerds nerdy nerve nerves nest nested nesting nestle
nestled nestles nestling nests net nether nets netted netting nettle nettled nettles nettling
network networks never new newer newest newly news newt newts next
nib nibble nibbled nibbles nibbling nibs nice nicely nicer nicest niche niches nick nicked nickel
nickels nicking nicks niece nieces niftier niftiest nifty nigh night nightly nights nil nimble
nimbler nimblest nine nines nineteen nineties ninety ninja ninjas ninth ninths nip nipped nippier
nippiest nipping nippy nips nit nitpick nitpicked nitpicking nitpicks nitro nits
noble nobler nobles noblest nobly nobody nod nodded nodding node nodes nods noel noir noise
noiseless noises noisier noisiest noisily noisy nomad nomads none nonsense noodle noodles nook nooks
noon noons noose nooses nope nor norm normal normally norms north northern nose nosed noses nosh
noshes nosier nosiest nosing nosy not notate notated notates notating notch notches note noted notes
nothing notice noticed notices noticing noting notion notions noun nouns nova novas novel novels now
nowhere nowt
nth
nub nubs nuclei nucleus nude nudge nudged nudges nudging nugget nuggets nuke nuked nukes nuking null
numb numbed number numbered numbering numbers numbest numbing numbs nun nuns nurse nursed nurses
nursing nurture nurtured nurtures nurturing nut nutmeg nutmegs nuts nuttier nuttiest nutty nuzzle
nuzzled nuzzles nuzzling
nylon nylons
oaf oafs oak oaken oaks oar oars oases oasis oat oaten oath oaths oats
obese obey obeyed obeying obeys obi obit object objected objecting objects oboe oboes observe
observed observes observing obsess obsessed obsesses obsessing obtain obtained obtaining obtains
occur occurred occurring occurs ocean oceans ochre octet octets
odd odder oddest oddly odds ode odes odor odors
off offend offended offending offends offer offered offering offerings offers office officer
officers offices official officially officials oft often
ogle ogled ogles ogling ogre ogres
ohm ohms oho ohs
oil oiled oiler oilier oiliest oiling oils oily
okapi okapis okay okra
old olden older oldest ole olio olive olives
omega omelet omelets omen omens omit omits omitted omitting
once one oneness ones ongoing onion onions online only onset onsets onshore onto onus onyx
ooh oops ooze oozed oozes oozing oozy
opal opals opaque open opened opening openings openly opens opera operas operate operated operates
operating opine opinion opinions opportunities opportunity oppose opposed opposes opposing ops opt
opted optic opting option options opts
oracle oracles oral orally orange oranges orate orb orbit orbited orbiting orbits orbs orca orcas
ordain ordained ordaining ordains ordeal ordeals order ordered ordering orders ore ores organ
organization organizations organs orient oriented orienting orients origin origins oriole orioles
ornament ornaments ornate oryx oryxes orzo
other others otter otters
ouch ought ounce ounces our ours oust ousted ousting ousts out outcome outcomes outdid outdo outdoes
outdoing outdone outdoor outdoors outer outfit outfits outfitted outfitting outgrew outgrow
outgrowing outgrown outgrows outing outings outlast outlasted outlasting outlasts outlet outlets
outran outrun outrunning outruns outs outset outsets outside ouzo
oval ovals oven ovens over overate overcame overcome overcomes overcoming overeat overeaten
overeating overeats overhear overheard overhearing overhears oversaw oversee overseeing overseen
oversees oversleep oversleeping oversleeps overslept overt overtake overtaken overtakes overtaking
overtook
owe owed owes owing owl owlet owlets owls own owned owner owners owning owns
oxen oxide oxides
oyster oysters
ozone
pace paced paces pacing pack package packaged packages packaging packed packet packets packing packs
pact pacts pad padded padding paddle paddled paddles paddling pads page paged pager pagers pages
paging paid pail pails pain pained paining pains paint painted painter painters painting paintings
paints pair paired pairing pairs pal palace palaces palate palates pale paled paler pales palest
palette palettes paling pall pallet pallets palls palm palmed palming palms pals pamper pampered
pampering pampers pan panda pandas pane panel paneled paneling panels panes pang pangs panic
panicked panicking panics panned panning pans pansies pansy pant panted panting pantries pantry
pants papa papas paper papered papering papers par parade paraded parades parading parasol parasols
parcel parceled parceling parcels parch parched parches parching pardon pardoned pardoning pardons
pare pared parent parented parenting parents pares paring park parka parkas parked parking parks
parried parries parrot parrots parry parrying pars parse parsed parses parsing parson parsons part
parted parties parting partly partner partners partridge partridges parts party pass passage
passages passed passes passing past pasta pastas paste pasted pastel pastels pastes pasties pasting
pastor pastors pastries pastry pasts pasty pat patch patched patches patching pate patent patents
pates path paths patient patiently patients patio patios patrol patrolled patrolling patrols patron
patrons pats patted patter pattered pattering pattern patterned patterning patterns patters patting
pause paused pauses pausing pave paved paves paving paw pawn pawned pawning pawns paws pay paying
pays
pea peace peach peaches peak peaked peaking peaks peal pealed pealing peals peanut peanuts pear
pearl pearls pearly pears peas peasant peasants peat peats peaty pebble pebbles pecan pecans peck
pecked pecking pecks pedal pedaled pedaling pedals peddle peddled peddles peddling peek peeked
peeking peeks peel peeled peeler peelers peeling peels peep peeped peeping peeps peer peered peering
peers peg pegged pegging pegs pellet pellets pelt pelted pelting pelts pen pence pencil penciled
penciling pencils penguin penguins pennant pennants penne penned pennies penning penny pens pent
peon peonies peons peony people peopled peoples peopling pep pepper peppered peppering peppers per
perch perched perches perching perfect perfected perfecting perfectly perfects performance
performances perhaps peril perils period periods perish perished perishes perishing perk perked
perkier perkiest perking perks perky permit permits permitted permitting person persons pert peskier
peskiest pesky peso pesos pest pester pestered pestering pesters pesto pests pet petal petals petite
petrel petrels pets petted pettier pettiest petting petty pew pews
phase phased phases phasing phenomena phenomenon phone phoned phones phoning photo photos
piano pianos pic pica pick picked picket picketed picketing pickets pickier pickiest picking pickle
pickled pickles pickling picks picky picnic picnicked picnicking picnics picture pictured pictures
picturing pie piece pieced pieces piecing pier pierce pierced pierces piercing piers pies pig pigeon
pigeons pigged pigging pigs pika pikas pike pikes pile piled piles piling pill pillar pillars pillow
pillowed pillowing pillows pills pilot piloted piloting pilots pin pinch pinched pinches pinching
pine pinecone pinecones pined pines ping pinged pinging pings pining pink pinker pinkest pinks
pinned pinning pins pint pinto pintos pints piny pioneer pioneered pioneering pioneers pious pip
pipe piped piper pipers pipes piping pips pirate pirated pirates pirating piston pistons pit pita
pitas pitch pitched pitches pitching pith pitied pities pits pitted pitting pity pitying pivot
pivoted pivoting pivots pixel pixels pixie pixies pizza pizzas
place placed places placing plaid plaids plain plainer plainest plainly plains plait plaited
plaiting plaits plan plane planed planes planet planets planing plank planks planned planning plans
plant planted planter planters planting plants plaster plastered plastering plasters plate plated
plates plating platter platters play played player players playing plays plaza plazas plea plead
pleaded pleading pleads pleas please pleased pleases pleasing pleat pleated pleating pleats pleb
plebs pled pledge pledged pledges pledging plenty plied plies plod plodded plodding plods plop
plopped plopping plops plot plots plotted plotting plow plowed plowing plows ploy ploys pluck
plucked plucking plucks plug plugged plugging plugs plum plumb plumbed plumbing plumbs plume plumes
plump plumper plumpest plums plunge plunged plunges plunging plus plush ply plying
poach poached poaches poaching pock pocket pocketed pocketing pockets pocks pod pods poem poems poet
poetic poetry poets point pointed pointing points poise poised poises poising poison poisoned
poisoning poisons poke poked pokes poking polar pole poles police policed policeman policemen
polices policies policing policy polish polished polishes polishing polite politely politer politest
polka polkas poll polled pollen polling polls polo pomp pompom pompoms pond ponder pondered
pondering ponders ponds ponies pony pooch pooches poodle poodles poof pooh pool pooled pooling pools
poor poorer poorest poorly pop pope popes poplar poplars popped poppies popping poppy pops
population populations porch porches pore pored pores poring port portal portals ported porter
porters porting ports pose posed poser posers poses posh posies posing position positioned
positioning positions posse posses post postal posted poster posters posting postings posts posy pot
potato potatoes potent potion potions pots potted potter pottered pottering potters potting pouch
pouches pounce pounced pounces pouncing pound pounded pounding pounds pour poured pouring pours pout
pouted pouting pouts pow powder powdered powdering powders powdery power powered powering powers pox
practice practiced practices practicing praise praised praises praising pram prams prance pranced
prances prancing prank pranks prate prated prates prating prawn prawns pray prayed prayer prayers
praying prays preach preached preaches preaching precise precisely preen preened preening preens
prefer preferred preferring prefers present presented presenting presents preserve preserved
preserves preserving preside presided president presidents presides presiding press pressed presses
pressing pretend pretended pretending pretends prettier prettiest pretty pretzel pretzels prevent
prevented preventing prevents prey preyed preying preys price priced prices pricing prick pricked
pricking pricklier prickliest prickly pricks pride prides pried pries priest priests prim prime
primed primes priming prince princes print printed printer printers printing prints prior prism
prisms prison prisons private privately privates prize prized prizes prizing pro probe probed probes
probing problem problems proceed proceeded proceeding proceeds process processed processes
processing prod prodded prodding prods product products prof profs program programs project
projected projecting projects prom promise promised promises promising proms prone prong prongs
proof proofed proofing proofs prop proper properly propped propping props pros prose protect
protected protecting protects protest protested protesting protests proud prouder proudest proudly
prove proved proven proves provide provided provides providing proving prow prowl prowled prowling
prowls prows proxies proxy prune pruned prunes pruning pry prying
pub public publish published publishes publishing pubs puce puck pucks pudding puddings puddle
puddled puddles puddling puff puffed puffier puffiest puffin puffing puffins puffs puffy pull pulled
pulley pulleys pulling pulls pulp pulped pulping pulps pulse pulsed pulses pulsing puma pumas pump
pumped pumping pumps pun punch punched punches punching punier puniest punned punning puns punt
punts puny pup pupa pupae pupil pupils puppet puppets puppies puppy pups pure puree purees purely
purer purest purge purged purges purging purl purled purling purls purple purples purpose purposes
purr purred purring purrs purse pursed purses pursing push pushed pushes pushier pushiest pushing
pushy put puts putt putted putting putts putty puzzle puzzled puzzles puzzling
pyre pyres
quack quacked quacking quacks quail quails quaint quainter quaintest quake quaked quakes quaking
quart quarter quartered quartering quarters quarts quasi quay quays queen queens quell quelled
quelling quells queried queries query querying quest question questioned questioning questions
quests queue queued queues queuing quick quicker quickest quickly quiet quieter quietest quietly
quill quills quilt quilted quilting quilts quip quipped quipping quips quirk quirkier quirkiest
quirks quirky quit quite quits quitter quitting quiver quivered quivering quivers quiz quizzed
quizzes quizzing quota quotas quote quoted quotes quoting
rabbit rabbits raccoon raccoons race raced racer racers races racing rack racked racket rackets
racking racks racy rad radar radars radiate radiated radiates radiating radii radio radioed radioing
radios radish radishes radius raffle raffles raft rafted rafter rafters rafting rafts rag rage raged
rages ragged ragging raging rags rah raid raided raider raiders raiding raids rail railed railing
railings rails rain rainbow rainbows rained rainier rainiest raining rains rainy raise raised raises
raisin raising raisins raja rajas rake raked rakes raking rallied rallies rally rallying ram ramble
rambled rambles rambling rammed ramming ramp ramped ramping ramps rams ran ranch ranched ranches
ranching random randomly rang range ranged ranger rangers ranges ranging rank ranked ranking
rankings ranks rant ranted ranting rants rap rapid rapidly rapier rapiers rapped rapping raps rapt
rare rarely rarer rares rarest raring rascal rascals rash rasher rashes rashest rashly rasp rasped
rasping rasps rat rate rated rater raters rates rather rating ratings ratio ration rationed
rationing rations ratios rats rattle rattled rattles rattling ratty rave raved raven ravens raves
ravine ravines raving raw rawer rawest ray rays raze razed razes razing razor razors
reach reached reaches reaching react reacted reacting reacts read reader readers readier readiest
readily reading readings reads ready real realize realized realizes realizing really realm realms
ream reamed reaming reams reap reaped reaper reapers reaping reaps rear reared rearing rears reason
reasoned reasoning reasons reassert reasserted reasserting reasserts reassess reassessed reassesses
reassessing reassure reassured reassures reassuring rebel rebelled rebelling rebels rebuild
rebuilding rebuilds rebuilt recall recalled recalling recalls recede receded recedes receding
receive received receives receiving recent recently recess recessed recesses recessing recipe
recipes recite recited recites reciting reckon reckoned reckoning reckons recoil recoiled recoiling
recoils record recorded recording recordings records recover recovered recovering recovers red
redden reddened reddening reddens redder reddest redeem redeemed redeeming redeems redid redness
redo redoes redoing redone redress redressed redresses redressing reds reduce reduced reduces
reducing redwood redwoods reed reeds reedy reef reefs reek reeked reeking reeks reel reeled reeling
reels reenter reentered reentering reenters ref refer referee referees referred referring refers
refill refilled refilling refills refine refined refines refining refit reflect reflected reflecting
reflects reform reformed reforming reforms refresh refreshed refreshes refreshing refs refund
refunded refunding refunds refuse refused refuses refusing regain regained regaining regains regal
regale regaled regales regaling regard regarded regarding regards region regions regret regrets
regretted regretting regular regularly regulars reheat reheated reheating reheats reign reigned
reigning reigns rein reindeer reined reining reins reiterate reiterated reiterates reiterating
reject rejected rejecting rejects rejoice rejoiced rejoices rejoicing relate related relates
relating relationship relationships relax relaxed relaxes relaxing relay relayed relaying relays
release released releases releasing relent relented relenting relentless relents relic relics relied
relies relieve relieved relieves relieving relight relighting relights relish relished relishes
relishing relit relive relived relives reliving reload reloaded reloading reloads rely relying
remade remain remained remaining remains remake remakes remaking remark remarked remarking remarks
remedied remedies remedy remedying remember remembered remembering remembers remind reminded
reminding reminds remote remotely remoter remotes remotest remove removed removes removing renal
rename renamed renames renaming rend render rendered rendering renders rending rends renew renewed
renewing renews rent rental rentals rented renting rents reopen reopened reopening reopens rep
repaid repair repaired repairing repairs repay repaying repays repeal repealed repealing repeals
repeat repeated repeatedly repeating repeats repel repelled repelling repels repent repented
repenting repents replace replaced replaces replacing replay replayed replaying replays replied
replies reply replying report reported reporting reports repose reposed reposes reposing reps
request requested requesting requests reran reread rereading rereads rerun rerunning reruns resat
rescue rescued rescues rescuing reseal resealed resealing reseals research researched researches
researching reseat reseated reseating reseats reseed reseeded reseeding reseeds resell reselling
resells resemble resembled resembles resembling resend resending resends resent resented resenting
resents reserve reserved reserves reserving reset resets resetting resettle resettled resettles
resettling reside resided resides residing resign resigned resigning resigns resin resins resist
resisted resisting resists resit resits resitting resize resized resizes resizing resold resolve
resolved resolves resolving resort resorted resorting resorts respect respected respecting respects
respond responded responding responds rest restart restarted restarting restarts restate restated
restates restating rested resting restless restlessly restore restored restores restoring rests
result resulted resulting results resume resumed resumes resuming retail retailed retailing retails
retain retained retaining retains retell retelling retells retest retested retesting retests rethink
rethinking rethinks rethought retie retied reties retina retinas retire retired retiree retirees
retires retiring retold retool retooled retooling retools retort retorted retorting retorts retrace
retraced retraces retracing retreat retreated retreating retreats retro retry return returned
returning returns retying reuse reused reuses reusing rev reveal revealed revealing reveals revel
reveled reveling revels revere revered reveres revering reverse reversed reverses reversing revert
reverted reverting reverts review reviewed reviewing reviews revile reviled reviles reviling revise
revised revises revising revive revived revives reviving revoke revoked revokes revoking revolt
revolted revolting revolts revs revved revving reward rewarded rewarding rewards rewind rewinding
rewinds rewound rewrite rewrites rewriting rewritten rewrote
rhea rheas rho rhyme rhymed rhymes rhyming
rial rials rib ribbed ribbing ribbon ribbons ribs rice rich richer richest richly rid ridden ridding
riddle riddled riddles riddling ride rider riders rides ridge ridged ridges ridging riding rids rife
rifle rifled rifles rifling rift rifts rig rigged rigging right rights rigid rigidly rigs rile riled
riles riling rill rills rim rime rimed rimes riming rimmed rimming rims rimy rind rinds ring ringer
ringers ringing rings rink rinks rinse rinsed rinses rinsing riot rioted rioting riots rip ripe
ripen ripened ripening ripens riper ripest ripped ripping ripple rippled ripples rippling rips rise
risen riser risers rises rising risk risked riskier riskiest risking risks risky rite rites rival
rivaled rivaling rivals river rivers rivet riveted riveting rivets
road roads roam roamed roaming roams roan roans roar roared roaring roars roast roasted roaster
roasters roasting roasts rob robbed robber robbers robbing robe robes robin robins robot robots robs
rock rocked rocket rocketed rocketing rockets rockier rockiest rocking rocks rocky rod rode rodent
rodents rodeo rodeos rods roe roes rogue rogues role roles roll rolled roller rollers rolling rolls
romp romped romping romps roof roofed roofing roofs rook rooked rooking rooks room roomed roomier
roomiest rooming rooms roomy roost roosted rooster roosters roosting roosts root rooted rooting
roots rope roped ropes roping ropy rose roses rosette rosettes rosier rosiest roster rosters rosy
rot rota rotas rotate rotated rotates rotating rote rotor rotors rots rotted rotten rotting rough
rougher roughest roughly round rounded rounder roundest rounding roundly rounds rouse roused rouses
rousing rout route routed routes routing routs rove roved rover rovers roves roving row rowdier
rowdiest rowdy rowed rower rowers rowing rows royal royals
rub rubbed rubber rubbers rubbing rubies rubs ruby rudder rudders ruddier ruddiest ruddy rude rudely
ruder rudest rue rued rues ruff ruffle ruffled ruffles ruffling ruffs rug rugby rugged rugs ruin
ruined ruing ruining ruins rule ruled ruler rulers rules ruling rulings rum rumble rumbled rumbles
rumbling rumor rumored rumoring rumors rums run rune runes rung rungs runner runners runnier
runniest running runny runs runt runts rural ruse ruses rush rushed rushes rushing rust rusted
rustic rustier rustiest rusting rustle rustled rustles rustling rusts rusty rut ruts
rye
saber sabers sable sables sac sack sacked sacking sacks sacred sacs sad sadden saddened saddening
saddens sadder saddest saddle saddled saddles saddling sadly sadness safari safaris safe safely
safer safes safest safety sag saga sagas sage sages sagged sagging sags said sail sailed sailing
sailor sailors sails saint saints sake sakes salad salads salami salamis sale sales saline sallied
sallies sally sallying salmon salmons salon salons saloon saloons salsa salsas salt salted saltier
saltiest salting salts salty salute saluted salutes saluting same sample sampled samples sampling
sand sandal sandals sanded sandier sandiest sanding sands sandwich sandwiched sandwiches sandwiching
sandy sane saner sanest sang sank sans sap sapped sapping saps sardine sardines sari saris sash
sashes sass sassed sasses sassier sassiest sassing sassy sat satay sate sated sates satin sating
satins satire satires satisfied satisfies satisfy satisfying sauce saucer saucers sauces sauna
saunas saunter sauntered sauntering saunters sausage sausages save saved saver savers saves saving
savings savor savored savoring savors saw sawed sawing sawn saws sax say saying sayings says
scald scalded scalding scalds scale scaled scales scalier scaliest scaling scalp scalped scalping
scalps scaly scam scammed scamming scamper scampered scampering scampers scams scan scanned scanning
scans scant scar scarce scarcer scarcest scare scared scares scarf scarfs scarier scariest scaring
scarred scarring scars scarves scary scat scatter scattered scattering scatters scene scenes scent
scented scenting scents school schooled schooling schools science sciences scoff scoffed scoffing
scoffs scold scolded scolding scolds scone scones scoop scooped scooping scoops scoot scooted
scooter scooters scooting scoots scope scoped scopes scoping scorch scorched scorches scorching
score scored scores scoring scorn scorned scorning scorns scour scoured scouring scours scout
scouted scouting scouts scowl scowled scowling scowls scrap scrape scraped scrapes scraping scrapped
scrapping scraps scream screamed screaming screams scree screen screened screening screens screes
screw screwed screwing screws script scripts scroll scrolled scrolling scrolls scrub scrubbed
scrubbing scrubs scruffier scruffiest scruffy scum scurried scurries scurry scurrying
sea seal sealed sealing seals seam seamed seaming seamless seams sear search searched searches
searching seared searing sears seas seashell seashells seashore seashores seaside seasides season
seasonal seasoned seasoning seasonings seasons seat seated seater seaters seating seats sec secede
seceded secedes seceding second secondly seconds secret secretly secrets sect section sections sects
secure secured securely secures securing securities security sedan sedans sedate sedated sedates
sedating sedge sedges see seed seeded seedier seediest seeding seeds seedy seeing seek seeking seeks
seem seemed seeming seemingly seemly seems seen seep seeped seeping seeps seer seers sees seesaw
seesaws seine seize seized seizes seizing seldom select selected selecting selects self sell seller
sellers selling sells selves semi senate senates send sender senders sending sends senile senior
seniors senor senors sense sensed senseless senses sensing sensor sensors sent sentence sentences
sentries sentry sepal sepals separate separated separates separating sepia sequel sequels sequin
sequins serenade serenaded serenades serenading serene serenely serf serfs serial serials series
serif serious seriously serum serums serve served server servers serves service services serving
servings sesame sesames session sessions set sets sett settee settees setter setters setting
settings settle settled settler settlers settles settling setts setup setups seven sevens seventeen
seventies seventy sever several severe severed severely severer severest severing severs sew sewed
sewer sewers sewing sewn sews
shabbier shabbiest shabby shack shacks shade shaded shades shadier shadiest shading shadow shadowed
shadowing shadows shady shaft shafts shaggier shaggiest shaggy shah shahs shake shaken shakes
shakier shakiest shaking shaky shale shall shallow shallower shallowest sham shame shamed shames
shaming shape shaped shapes shaping shard shards share shared shares sharing shark sharks sharp
sharper sharpest sharply shatter shattered shattering shatters shave shaved shaven shaves shaving
shavings shawl shawls she sheaf shear sheared shearing shears sheaves shed shedding sheds sheen
sheens sheep sheer sheerer sheerest sheet sheeted sheeting sheets shelf shell shelled shelling
shells shelter sheltered sheltering shelters shelves shield shielded shielding shields shier shiest
shift shifted shifting shifts shim shimmer shimmered shimmering shimmers shims shin shine shined
shines shinier shiniest shining shins shiny ship shipped shipping ships shire shires shirk shirked
shirking shirks shirt shirts shiver shivered shivering shivers shoal shoals shoat shoats shock
shocked shocking shocks shod shoe shoes shone shoo shooed shooing shook shoos shoot shooting shoots
shop shopped shopping shops shore shored shores shoring shorn short shorten shortened shortening
shortens shorter shortest shortly shot shots should shoulder shouldered shouldering shoulders shout
shouted shouting shouts shove shoved shovel shoveled shoveling shovels shoves shoving show showed
shower showered showering showers showing showings shown shows showy shrank shred shredded shredding
shreds shrew shrewd shrewder shrewdest shrews shrike shrikes shrill shrimp shrimps shrine shrines
shrink shrinking shrinks shrub shrubs shrug shrugged shrugging shrugs shrunk shudder shuddered
shuddering shudders shuffle shuffled shuffles shuffling shun shunned shunning shuns shut shuts
shutting shy shyer shyest shyly
sibling siblings sick sicker sickest sickly side sided sides siding siege sieged sieges sieging
sierra sierras sieve sieved sieves sieving sift sifted sifting sifts sigh sighed sighing sighs sight
sighted sighting sightings sights sign signal signaled signaling signals signed signing signs
silence silenced silences silencing silent silently silk silken silkier silkiest silks silky sill
sillier silliest sills silly silo silos silt silted silting silts silver silvers silvery sim similar
similarly simmer simmered simmering simmers simper simpered simpering simpers simple simpler
simplest simply sin since sincere sincerely sine sines sinew sinews sinful sing singe singed
singeing singer singers singes singing single singled singles singling sings sink sinking sinks
sinned sinner sinners sinning sins sinus sip sipped sipping sips sir sire sired siren sirens sires
siring sirs sis sisal sister sisters sit sitar sitars site sited sites siting sits sitter sitters
sitting sittings situation situations six sixes sixteen sixth sixths sixties sixty size sized sizes
sizing sizzle sizzled sizzles sizzling
ska skate skated skater skaters skates skating skein skeins sketch sketched sketches sketching skew
skewed skewing skews ski skid skidded skidding skids skied skier skiers skies skiing skill skills
skim skimmed skimming skims skin skinned skinnier skinniest skinning skinny skins skip skipped
skipping skips skirt skirted skirting skirts skis skit skits skitter skittered skittering skitters
skua skuas skull skulls skunk skunks sky
slab slabs slack slacked slacker slackest slacking slacks slag slain slake slaked slakes slaking
slalom slaloms slam slammed slamming slams slang slant slanted slanting slants slap slapped slapping
slaps slash slashed slashes slashing slat slate slated slates slating slats slaw slaws slay slayed
slaying slays sled sledded sledding sleds sleek sleeker sleekest sleep sleeper sleepers sleepier
sleepiest sleepily sleeping sleepless sleeps sleepy sleet sleeted sleeting sleets sleety sleeve
sleeved sleeves sleigh sleighs slender slept slew slice sliced slices slicing slick slicker slickest
slid slide slider sliders slides sliding slier sliest slight slighted slighter slightest slighting
slightly slights slim slime slimes slimier slimiest slimmed slimmer slimmest slimming slims slimy
sling slinging slings slink slinking slinks slip slipped slipper slippers slippery slipping slips
slit slither slithered slithering slithers slits slitting sliver slivers sloe sloes slog slogged
slogging slogs sloop sloops slop slope sloped slopes sloping slopped sloppier sloppiest slopping
sloppy slops slosh sloshed sloshes sloshing slot sloth sloths slots slotted slotting slow slowed
slower slowest slowing slowly slows slue slug slugged slugging slugs slum slump slumped slumping
slumps slums slung slunk slur slurp slurped slurping slurps slurred slurring slurs slush slushier
slushiest slushy sly slyly
smack smacked smacking smacks small smaller smallest smart smarted smarter smartest smarting smartly
smarts smash smashed smashes smashing smear smeared smearing smears smell smelled smellier smelliest
smelling smells smelly smelt smelted smelting smelts smile smiled smiles smiling smirk smirked
smirking smirks smite smites smith smiths smiting smitten smock smocks smog smoke smoked smokes
smokier smokiest smoking smoky smooth smoothed smoother smoothest smoothing smoothly smooths smote
smug smugger smuggest smugly smut
snack snacked snacking snacks snag snagged snagging snags snail snails snake snaked snakes snaking
snap snapped snappier snappiest snapping snappy snaps snare snared snares snaring snarl snarled
snarling snarls sneak sneaked sneakier sneakiest sneaking sneaks sneaky sneer sneered sneering
sneers sneeze sneezed sneezes sneezing snide sniff sniffed sniffing sniffle sniffled sniffles
sniffling sniffs snip snipe sniped snipes sniping snipped snipping snips snit snits snob snobs snoop
snooped snooping snoops snooze snoozed snoozes snoozing snore snored snores snoring snort snorted
snorting snorts snot snout snouts snow snowball snowballs snowbank snowbanks snowbound snowdrift
snowdrifts snowdrop snowdrops snowed snowfall snowfalls snowflake snowflakes snowier snowiest
snowing snowless snowman snowmen snows snowshoe snowshoes snowstorm snowstorms snowy snub snubbed
snubbing snubs snuck snug snugger snuggest snuggle snuggled snuggles snuggling snugly
soak soaked soaking soaks soap soaped soapier soapiest soaping soaps soapy soar soared soaring soars
sob sobbed sobbing sober sobs soccer social socially societies society sock socket sockets socks sod
soda sodas sodden sods sofa sofas soft soften softened softening softens softer softest softly
soggier soggiest soggy soil soiled soiling soils sol solar sold solder soldered soldering solders
soldier soldiers sole soled solely solemn solemnly soles solid solidly solids soling solo solos sols
solstice solstices solve solved solves solving some someone son sonar sonars sonata sonatas song
songs sonic sonnet sonnets sons soon sooner soonest soot soothe soothed soothes soothing sooty sop
sopped sopping sops sore sorely sorer sorest sorrel sorrels sorrier sorriest sorrow sorrows sorry
sort sorted sorting sorts sot sought soul souls sound sounded sounder soundest sounding soundly
sounds soup soups sour source sourced sources sourcing soured sourer sourest souring sourly sours
south sow sowed sowing sown sows soy
spa space spaced spaces spacing spade spades spam spammed spamming spams span spanned spanning spans
spar spare spared sparer spares sparest sparing spark sparked sparking sparkle sparkled sparkles
sparkling sparks sparred sparring spars sparse sparser sparsest spas spat spate spates spats spatter
spattered spattering spatters spawn spawned spawning spawns speak speaking speaks spear speared
spearing spears spec special specially specials speck specks specs sped speech speeches speed
speeded speedier speediest speedily speeding speeds speedy spell spelled spelling spellings spells
spelt spend spending spends spent spew spewed spewing spews sphere spheres spice spiced spices
spicier spiciest spicing spicy spider spiders spied spies spike spiked spikes spikier spikiest
spiking spiky spill spilled spilling spills spilt spin spine spines spinet spinets spinner spinners
spinning spins spiny spiral spiraled spiraling spirals spire spires spirit spirited spiriting
spirits spit spite spited spites spiting spits spitting splash splashed splashes splashing splat
splice spliced splices splicing split splits splitting spoil spoiled spoiling spoils spoilt spoke
spoken spokes sponge sponged sponges sponging spookier spookiest spooky spool spooled spooling
spools spoon spooned spooning spoons spoor spoors spore spores sport sported sportier sportiest
sporting sports sporty spot spotless spots spotted spottier spottiest spotting spotty spout spouted
spouting spouts sprain sprained spraining sprains sprang sprat sprats sprawl sprawled sprawling
sprawls spray sprayed spraying sprays spread spreading spreads spree sprees sprig sprigs spring
springing springs sprinkle sprinkled sprinkles sprinkling sprint sprinted sprinting sprints sprite
sprites sprout sprouted sprouting sprouts spruce spruces sprung spry spud spuds spun spur spurn
spurned spurning spurns spurred spurring spurs spurt spurted spurting spurts spy spying
squad squads squall squalls square squared squares squaring squash squashed squashes squashing squat
squats squatted squatting squeak squeaked squeakier squeakiest squeaking squeaks squeaky squeal
squealed squealing squeals squid squids squire squires squirrel squirrels
stab stabbed stabbing stable stabled stables stabling stabs stack stacked stacking stacks staff
staffed staffing staffs stag stage staged stages stagger staggered staggering staggers staging stags
staid stain stained staining stains stair stairs stake staked stakes staking stale staler stalest
stalk stalked stalking stalks stall stalled stalling stalls stammer stammered stammering stammers
stamp stamped stamping stamps stand standing stands stank stanza stanzas staple stapled staples
stapling star stare stared stares staring stark starker starkest starless starlight starlit starred
starring starry stars start started starter starters starting startle startled startles startling
starts starve starved starves starving stash stashed stashes stashing state stated stately states
static stating station stationed stationing stations statue statues status stave staved staves
staving stay stayed staying stays stead steadied steadier steadies steadiest steadily steady
steadying steak steaks steal stealing steals steam steamed steamer steamers steamier steamiest
steaming steams steamy steed steeds steel steeled steeling steels steely steep steeped steepen
steepened steepening steepens steeper steepest steeping steeple steeples steeply steeps steer
steered steering steers stein steins stellar stem stemmed stemming stems step steppe stepped steppes
stepping steps stereo stereos sterile stern sterner sternest sternly stet stew stewed stewing stews
stick stickier stickiest sticking sticks sticky sties stiff stiffen stiffened stiffening stiffens
stiffer stiffest stiffly stile stiles still stilled stiller stillest stilling stills stilt stilts
sting stingier stingiest stinging stings stingy stink stinkier stinkiest stinking stinks stinky
stint stints stir stirred stirring stirs stitch stitched stitches stitching stoat stoats stock
stocked stocking stockings stocks stoic stoics stoke stoked stokes stoking stole stolen stoles stomp
stomped stomping stomps stone stoned stones stonier stoniest stoning stony stood stool stools stoop
stooped stooping stoops stop stopped stopping stops store stored stores stories storing stork storks
storm stormed stormier stormiest storming storms stormy story stout stouter stoutest stove stoves
stow stowed stowing stows strain strained straining strains strand stranded stranding strands
strange strangely stranger strangers strangest strap strapped strapping straps straw straws stray
strayed straying strays streak streaked streaking streaks stream streamed streamer streamers
streaming streams street streets stress stressed stresses stressing stretch stretched stretches
stretching strew strewed strewing strewn strews stricken strict stricter strictest strictly stridden
stride strides striding strike strikes striking string stringed stringing strings strip stripe
striped stripes striping stripped stripping strips strive striven strives striving strode stroke
stroked strokes stroking stroll strolled strolling strolls strong stronger strongest strongly strove
struck structure structured structures structuring strum strummed strumming strums strung strut
struts strutted strutting stub stubbed stubbing stubs stuck stud studded studding student students
studied studies studio studios studs study studying stuff stuffed stuffier stuffiest stuffing stuffs
stuffy stumble stumbled stumbles stumbling stump stumped stumping stumps stun stung stunk stunned
stunning stuns stunt stunted stunting stunts stupid sturdier sturdiest sturdy stutter stuttered
stuttering stutters sty stye styes style styled styles styling
suave sub subject subjected subjecting subjects subs subtle subtler subtlest subtly succeed
succeeded succeeding succeeds such sudden suddenly suds sue sued suede sues suet suffer suffered
suffering suffers sugar sugared sugaring sugars suggest suggested suggesting suggests suing suit
suite suited suites suiting suits sulk sulked sulkier sulkiest sulking sulks sulky sullen sultan
sultans sum summed summer summered summering summers summing summit summits summon summoned
summoning summons sump sums sun sundae sundaes sung sunk sunless sunlight sunlit sunned sunnier
sunniest sunning sunny sunrise sunrises suns sunset sunsets sunshine sup super supped supper suppers
supping supple supplied supplies supply supplying support supported supporting supports suppose
supposed supposedly supposes supposing sups sure surely surer surest surf surfed surfing surfs surge
surged surges surging surly surpass surpassed surpasses surpassing surprise surprised surprises
surprising surrounding surroundings sushi
swab swabbed swabbing swabs swag swain swains swallow swallowed swallowing swallows swam swamp
swamped swamping swamps swan swans swap swapped swapping swaps swarm swarmed swarming swarms swat
swats swatted swatting sway swayed swaying sways swear swearing swears sweat sweated sweater
sweaters sweatier sweatiest sweating sweats sweaty sweep sweeping sweeps sweet sweeten sweetened
sweetening sweetens sweeter sweetest sweetly sweets swell swelled swelling swells swept swerve
swerved swerves swerving swift swifter swiftest swiftly swifts swig swigged swigging swigs swim
swimming swims swing swinging swings swipe swiped swipes swiping swirl swirled swirling swirls swish
swished swishes swishing switch switched switches switching swollen swoon swooned swooning swoons
swoop swooped swooping swoops sword swords swore sworn swum swung
symbol symbols symmetry sync synced syncing syncs syrup syrups system systems
tab tabbies tabby table tabled tables tablet tablets tabling taboo taboos tabs tacit tack tacked
tackier tackiest tacking tackle tackled tackles tackling tacks tacky taco tacos tact tad taffy tag
tagged tagging tags taiga tail tailed tailing tailor tailored tailoring tailors tails taint tainted
tainting taints take taken taker takers takes taking talc tale talent talents tales talk talked
talking talks tall taller tallest tallied tallies tally tallying talon talons tam tame tamed tamer
tamers tames tamest taming tamp tamped tamper tampered tampering tampers tamping tamps tan tandem
tandems tang tangier tangiest tangle tangled tangles tangling tangy tank tanks tanned tanning tans
tao tap tape taped taper tapered tapering tapers tapes taping tapir tapirs tapped tapping taps tar
tardy tare target targeted targeting targets tarn tarns tarot tarots tarp tarps tarred tarried
tarries tarring tarry tarrying tars tart tartan tartans tarter tartest tarts task tasks tassel
tassels taste tasted taster tasters tastes tastier tastiest tasting tasty tat tats tatter tattered
tattering tatters tattle tattled tattles tattling tattoo tattoos tatty taught taunt taunted taunting
taunts taupe taut tauter tautest tavern taverns tawny tax taxed taxes taxi taxied taxiing taxing
taxis
tea teach teacher teachers teaches teaching teachings teak teal teals team teamed teaming teams
teapot teapots tear tearing tears teary teas tease teased teaser teasers teases teasing teaspoon
teaspoons teat teats tech technologies technology teddies teddy tee teed teeing teem teemed teeming
teems teen teenier teeniest teens teeny tees teeter teetered teetering teeters teeth teethe teethed
teethes teething tell telling tells temp temper tempered tempering tempers tempest tempests temple
temples tempo tempos temps tempt tempted tempting tempts ten tenant tenants tend tended tender
tendered tendering tenderly tenders tending tendon tendons tends tenet tenets tennis tenor tenors
tens tense tensed tensely tenser tenses tensest tensing tension tensions tent tented tenth tenths
tenting tents tepee tepees tepid term termed terming terms tern terns terrace terraces terrier
terriers terror terrors terse terser tersest test tested tester testers testing tests testy tether
tethered tethering tethers tetra text texted texting texts texture textures
than thank thanked thanking thanks that thaw thawed thawing thaws the theater theaters thee theft
thefts their theirs them theme themed themes theming then theories theory there these theses thesis
theta they thick thicker thickest thickly thief thieves thigh thighs thimble thimbles thin thine
thing things think thinking thinks thinly thinned thinner thinnest thinning thins third thirds
thirst thirsted thirstier thirstiest thirsting thirsts thirsty thirteen thirties thirty this thistle
thistles thorn thornier thorniest thorns thorny those thou though thought thoughts thread threaded
threading threads threaten threatened threatening threatens three threes threw thrice thriftier
thriftiest thrifty thrill thrilled thrilling thrills thrive thrived thrives thriving throat throats
throb throbbed throbbing throbs throne thrones through throw throwing thrown throws thrust thrusting
thrusts thud thudded thudding thuds thumb thumbed thumbing thumbs thump thumped thumping thumps
thunder thundered thundering thunders thus thy thyme
tiara tiaras tic tick ticked ticket ticketed ticketing tickets ticking tickle tickled tickles
tickling ticks tics tidal tide tides tidied tidier tidies tidiest tidily tidy tidying tie tied tier
tiered tiering tiers ties tiff tiffs tiger tigers tight tighten tightened tightening tightens
tighter tightest tightly tilde tildes tile tiled tiles tiling till tilled tilling tills tilt tilted
tilting tilts timber timbers time timed timeless timely timer timers times timid timidly timing
timings tin tinder tine tines ting tinge tinged tinges tinging tingle tingled tingles tingling
tinier tiniest tinker tinkered tinkering tinkers tinkle tinkled tinkles tinkling tinned tinning tins
tinsel tint tinted tinting tints tiny tip tipped tipping tips tipsy tiptoe tiptoed tiptoeing tiptoes
tire tired tireless tirelessly tires tiring tis tissue tissues titan titans tithe tithed tithes
tithing title titled titles titling titter tittered tittering titters tittle tittles
toad toads toast toasted toaster toasters toastier toastiest toasting toasts toasty toboggan
toboggans today toddle toddled toddler toddlers toddles toddling toe toed toeing toes toffee toffees
tofu tog toga togas together togs toil toile toiled toilet toilets toiling toils token tokens told
tolerate tolerated tolerates tolerating toll tolled tolling tolls tomato tomatoes tomb tombs tome
tomes tomorrow tomorrows ton tonal tone toned toner toners tones tongs tongue tongues tonic tonics
tonight toning tonne tonnes tons too took tool tooled tooling tools toon toot tooted tooth toothless
tooting tootle tootled tootles tootling toots top topaz topic topics topped topping toppings topple
toppled topples toppling tops tor torch torched torches torching tore torn tornado tornadoes
tornados torrent torrents tors torso torsos tort torte tortes tortoise tortoises torts toss tossed
tosses tossing tot total totaled totaling totally totals tote toted totem totems totes toting tots
totter tottered tottering totters touch touched touches touching tough tougher toughest tour toured
touring tours tout touted touting touts tow toward towed towel towels tower towered towering towers
towing town towns tows toxic toy toyed toying toys
trace traced traces tracing track tracked tracking tracks tract tractor tractors tracts trade traded
trader traders trades trading trail trailed trailer trailers trailing trails train trained trainer
trainers training trains trait traits tram tramp tramped tramping tramps trams trance trances trap
trapped trapping traps trash trashed trashes trashing travel traveled traveling travels trawl
trawled trawling trawls tray trays tread treading treads treasure treasured treasures treasuring
treat treated treaties treating treats treaty treble trebled trebles trebling tree treeless trees
treetop treetops trek trekked trekking treks trellis trellises tremble trembled trembles trembling
tremor tremors trend trended trendier trendiest trending trends trendy tress tresses trestle
trestles trey treys triad triads trial trials tribe tribes trick tricked trickier trickiest tricking
trickle trickled trickles trickling tricks tricky tried tries trifle trifles trig trill trilled
trilling trills trim trimmed trimming trimmings trims trine trines trinket trinkets trio trios trip
triple tripled triples tripling tripped tripping trips trite trod trodden troll trolls troop trooped
trooping troops trope tropes trot trots trotted trotting trounce trounced trounces trouncing trout
trouts trove troves trowel trowels truce truces truck trucked trucking trucks trudge trudged trudges
trudging true truer truest truly trumpet trumpeted trumpeting trumpets trunk trunks truss trussed
trusses trussing trust trusted trustee trustees trustier trustiest trusting trusts trusty truth
truths try trying
tsar tsars
tub tuba tubas tube tubed tuber tubers tubes tubing tubs tuck tucked tucking tucks tuft tufts tug
tugged tugging tugs tulip tulips tumble tumbled tumbles tumbling tummies tummy tuna tunas tundra
tundras tune tuned tuner tuners tunes tunic tunics tuning tunnel tunneled tunneling tunnels turf
turkey turkeys turn turned turning turnip turnips turns turret turrets turtle turtles tusk tusks
tussle tussled tussles tussling tut tutee tutees tutor tutored tutoring tutors tutu tutus tux tuxes
twang twanged twanging twangs tweak tweaked tweaking tweaks twee tweed tweeds tweet tweeted tweeting
tweets twelve twenties twenty twice twig twigs twin twine twined twines twining twinkle twinkled
twinkles twinkling twinned twinning twins twirl twirled twirling twirls twist twisted twisting
twists twit twitch twitched twitches twitching twits twitter twittered twittering twitters two twos
tying tyke tykes type typed types typing tyre tyres tyro tyros
udder udders
ugh uglier ugliest ugly
ulna ultra
ump
unable uncle uncles uncut under undergo undergoes undergoing undergone understand understanding
understandings understands understood undertake undertaken undertakes undertaking undertook
underwent undid undo undoes undoing undone undue unease uneasy uneven unfair unfairly unfit unfold
unfolded unfolding unfolds unfurl unfurled unfurling unfurls unhappier unhappiest unhappy unified
unifies unify unifying union unions unique uniquely unit unite united unites uniting units unkind
unknown unknowns unless unlike unlikely unlit unload unloaded unloading unloads unlock unlocked
unlocking unlocks unluckier unluckiest unlucky unmet unpack unpacked unpacking unpacks unread unreal
unreel unreeled unreeling unreels unrest unripe unroll unrolled unrolling unrolls unsafe unsaid
unseal unsealed unsealing unseals unseat unseated unseating unseats unseen unsent unset unsure
untidy untie untied unties until unto untold untrue untying unused unusual unusually unveil unveiled
unveiling unveils unwell unwind unwinding unwinds unwise unwound unwrap unwrapped unwrapping unwraps
update updated updates updating upheld uphill uphold upholding upholds upload uploaded uploading
uploads upon upper upset upsets upsetting upward
urban urea urge urged urgent urgently urges urging urn urns
usage use used useful usefully useless user users uses usher ushered ushering ushers using usual
usually
utmost utter uttered uttering utterly utters
vague vaguely vain vainer vainest vainly vale vales valet valets valid valley valleys valor value
valued values valuing valve valves vamp van vane vanes vanish vanished vanishes vanishing vanity
vans vapor vapors varied varies various vary varying vase vases vast vaster vastest vastly vat vats
vault vaulted vaulting vaults
veal veer veered veering veers veg veil veiled veiling veils vein veined veins velvet velvets vend
vendor vendors venom vent vented venting vents venue venues verb verbal verbally verbs verge verges
verified verifies verify verifying verse verses version versions versus vertex vertices very vessel
vessels vest vested vesting vests vet veto vetoed vetoes vetoing vets vetted vetting vex vexed vexes
vexing
via vial vials vibe vibes vice vices video videoed videoing videos vie vied vies view viewed viewing
views vigil vigils vigor vile viler vilest villa village villages villas vim vine vines vinyl vinyls
viol viola violas violet violets violin violins viols viper vipers virus viruses visa visas vise
vises visit visited visiting visitor visitors visits visor visors vista vistas vital vitally vivid
vividly
vocal vocals voice voiced voices voicing void voided voiding voids vole voles volley volleyed
volleying volleys volt volts volume volumes vote voted voter voters votes voting vouch vouched
vouches vouching vow vowed vowel vowels vowing vows voyage voyaged voyages voyaging
vying
wackier wackiest wacky wad waddle waddled waddles waddling wade waded wader waders wades wading wads
wafer wafers waffle waffles waft wafted wafting wafts wag wage waged wager wagered wagering wagers
wages wagged wagging waggle waggled waggles waggling waging wagon wagons wags waif waifs wail wailed
wailing wails waist waists wait waited waiter waiters waiting waits waive waived waives waiving wake
waked waken wakened wakening wakens wakes waking walk walked walker walkers walking walks wall
walled wallet wallets walling wallow wallowed wallowing wallows walls walnut walnuts walrus walruses
waltz waltzed waltzes waltzing wan wand wander wandered wandering wanders wands wane waned wanes
waning want wanted wanting wanton wants war warble warbled warbles warbling ward warded warden
wardens warding wards ware wares warier wariest warily warm warmed warmer warmers warmest warming
warmly warms warmth warn warned warning warnings warns warp warped warping warps warred warren
warrens warring warrior warriors wars wart warts wary was wash washed washer washers washes washing
wasp wasps waste wasted wastes wasting watch watched watches watching water watered watering waters
watery wave waved waver wavered wavering wavers waves wavier waviest waving wavy wax waxed waxes
waxing way ways
weak weaken weakened weakening weakens weaker weakest weakly weal weals wealth wealthier wealthiest
wealthy wean weaned weaning weans wear wearier weariest wearily wearing wears weary weasel weasels
weather weathered weathering weathers weave weaved weaver weavers weaves weaving web webbed webbing
webs wed wedded wedding weddings wedge wedged wedges wedging weds wee weed weeded weedier weediest
weeding weeds weedy week weekend weekends weekly weeks weep weeping weeps weft wefts weigh weighed
weighing weighs weight weighted weighting weights weir weird weirder weirdest weirdly weirs welcome
welcomed welcomes welcoming weld welded welding welds well welled welling wells welt welter weltered
weltering welters welts wen wend wended wending wends went wept were west western wet wetness wets
wetted wetter wettest wetting
whale whales wharf wharves what wheat wheel wheeled wheeling wheels wheeze wheezed wheezes wheezing
when where whet whether whew whey which whiff whiffed whiffing whiffs while whim whims whine whined
whines whining whip whipped whipping whips whir whirl whirled whirling whirls whirred whirring whirs
whisk whisked whisking whisks whisper whispered whispering whispers whistle whistled whistles
whistling whit white whiten whitened whitening whitens whiter whites whitest whittle whittled
whittles whittling whiz whizzed whizzes whizzing who whoa whoever whole wholly whom whose why
wick wicked wickedly wicks wide widely widen widened widening widens wider widest widow widows width
widths wield wielded wielding wields wife wig wiggle wiggled wiggles wiggling wigs wild wilder
wilderness wildest wildly wilds wilier wiliest will willed willing willingly willow willows wills
wilt wilted wilting wilts wily wimp wimps win wince winced winces winch winched winches winching
wincing wind winded windier windiest winding windless window windows winds windy wine wines wing
winged winging wings wink winked winking winkle winkled winkles winkling winks winner winners
winning winnow winnowed winnowing winnows wins winter wintered wintering winters wintertime wintrier
wintriest wintry wipe wiped wiper wipers wipes wiping wire wired wires wirier wiriest wiring wiry
wisdom wise wisely wiser wisest wish wished wishes wishing wisp wispier wispiest wisps wispy wit
witch witches with withdraw withdrawing withdrawn withdraws withdrew wither withered withering
withers withheld withhold withholding withholds within without withstand withstanding withstands
withstood witness witnessed witnesses witnessing wits wittier wittiest witty wives wiz wizard
wizards
wobble wobbled wobbles wobblier wobbliest wobbling wobbly woe woes wok woke woken woks wold wolds
wolf wolfed wolfing wolves woman women won wonder wondered wondering wonders wont woo wood wooded
wooden woodland woodlands woods woody wooed woof woofs wooing wool woolen woollier woolliest woolly
wools woos woozy word worded wordier wordiest wording words wordy wore work worked worker workers
working works world worlds worm wormed worming worms worn worried worries worry worrying worse
worsen worsened worsening worsens worship worshiped worshiping worshipped worshipping worships worst
worth worthier worthiest worthy would wound wounded wounding wounds wove woven wow wowed wowing wows
wrap wrapped wrapping wraps wrath wreath wreaths wreck wrecked wrecking wrecks wren wrens wrest
wrested wresting wrestle wrestled wrestles wrestling wrests wring wringing wrings wrist wrists writ
write writer writers writes writing writings written wrong wronged wronging wrongly wrongs wrote
wrung wry wryly
yacht yachts yak yaks yam yams yank yanked yanking yanks yap yapped yapping yaps yard yards yarn
yarns yawl yawls yawn yawned yawning yawns yay
yea yeah year yearly yearn yearned yearning yearns years yeast yeasts yell yelled yelling yellow
yellowed yellowing yellows yells yelp yelped yelping yelps yen yep yes yesterday yesterdays yet yeti
yetis yew yews
yield yielded yielding yields yin yip
yodel yodeled yodeling yodels yoga yogi yogis yoke yoked yokes yoking yolk yolks yon yonder yore you
young younger youngest your yours yourself yourselves youth youths yowl yowled yowling yowls
yuck yuk yule yuletide yum yummier yummiest yummy yurt yurts
zag zanier zaniest zany zap zapped zapping zaps
zeal zebra zebras zed zee zen zero zeroed zeroing zeros zest zests zesty zeta
zig zigzag zigzagged zigzagging zigzags zinc zing zinged zinging zings zip zipped zipper zippers
zipping zips zit
zone zoned zones zoning zoo zoom zoomed zooming zooms zoos
