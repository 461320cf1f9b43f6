able about above account across act action active actual add added adjust adult advice after again
age aged agile agree ahead aid aide air aisle alas ale alert alike alive all allied allies allow
almost alone along already also alter always amaze among amount an and angle animal another answer
any anyone apart appear apple apply are area arm around arrive art article artist as ash ashes
aside ask asked asks at audience autumn avoid awake aware away axis baby back bag bake balance ball
band bank base basket be beach bean bear beauty because become bed been before begin behind believe
bell below bench beside best better between beyond bicycle big bird black blanket blaze block blue
board boat body bone book border borrow both bottle bottom bowl box boxes branch brave bread break
breath breeze brick bridge brief bright bring broad bronze brother brown brush build business busy
but butter button buy buzz by cabin calm camera camp capital car card care carrot carry case castle
cat catch cause cave center certain chair chance change charge cheap check cheese chicken chief
child choice choose church circle citizen city class clean clear clever climate climb clock close
cloth cloud club coach coast coat coffee cold collect college color come comfort comment common
company compare complete complex computer concert consider context continue control cook cool copy
corner correct cost cotton could count country couple course court cousin cover cozy crazy cream
create cross crowd culture cup current curve custom cut cycle dad daily dance dash dashed date day
deaf deal deals dear debate decide deed deep degree delay deliver depend describe desert desire
desk desks detail develop dial did diesel differ dig digital digs dinner direct dirt discover
discuss disease dish dishes disk dislike display divide dizzy do doctor does dog done door double
doubt down dozen draft draw dream dress drift drill drink drive drop dry during duty each eagle
eagles ear early earn earth ease eased easel east easy eat edge edges edit eel effort egg eggs
eight either elder eleven elf elk else empty end energy engine enjoy enough enter entire entry
equal equator equip estate even evening event ever every exact exam example excellent except
exchange excite excuse exercise exist exit expand expect expert explain explore export express
extend extra eye face fact fade faded fail failed fails fair faith fake fall falls false family far
farm fast faster father favorite fear feast feather fed fee feed feeds feel feels feet fell few
fiddle field fields fifth fifty fig fight figure file filed files fill filled film filter final
find fine finger finish fire firm first fish fished fit five fix fixed flag flags flake flash
flashed flask flat fled flee flesh flexible flight floor flour flow flower fly focus fold follow
food foot for force foreign forest forget fork form forty found four fox frame free freeze frequent
fresh fridge friend from front frozen fruit full fun future fuzzy gale game garden gas gate gather
gaze geese gel general gentle get gift giggle girl give glad glade glass glasses glide glitter
glove go goal gold golden good grade grand grass great green greet ground group grow guard guess
guest guide guitar habit had hail hair half hall halls hammer hand happen happy harbor hard harvest
has hassle hat have hazel he head headed heads heal healed hear heard heart heat heavy hedge hedges
heed heel height held help her here hid hide hides high hike hiked hill hills hire his history hit
hold hole holiday home honest honey hope horizon horse hot hotel hour house how huge human hungry
hurry idea ideal ideas idle if ill image imagine important improve in include indeed index inquire
inside instead into invite iron is island it item its jacket jade jail jam jar jazz jet jewel jig
jiggle job join joke journey joy judge juice jump junction junior just justice keel keep kettle key
kid kids kind king kiss kitchen kite knee knife know label ladies ladle lady laid lake lakes lamp
land language large lash last late later laugh law lazy lead leads leaf leak learn lease leash
least leave led ledge left leg legal legs lemon less lesson letter level library lid lie lies life
lift light like liked likes lilies limit line linen lion liquid list listen litter little live
lizard local long look lose lost loud love low luck lucky lunch luxury machine made magazine magic
main major make man manage many map mark market match material matter maximum may maybe maze me
meadow meal mean measure meet member memory message metal method middle might mile milk mind minute
mirror mistake mix mixture model modern moment money month moon more morning most mother mountain
mouse mouth move movie much music must my mystery name narrow nature near need neighbor nest never
new news next nice night nine no noise normal north nose not note nothing notice novel now number
object observe obvious ocean of off offer office often oil old olive on once one only open opinion
orange order organize other our out outside oven over own oxygen page paint pair paper parent park
part party pass past path pattern pause pay peace pen pencil people pepper perfect perhaps period
person phone photo piano pick picture piece pilot pizza place plain plan planet plant plate play
please plenty pocket poem point police pond poor popular possible post potato power practice
prepare present press pretty price print private prize problem process produce program project
promise proper protect proud prove provide public pull pump pure purple purpose push put puzzle
quality quarter queen question quick quickly quiet quilt quite quiz quote rabbit race rain raise
rapid rare rate rather reach read ready real realize really reason receive recent record red refer
regard region relax relief remain remember remove repeat reply report request require rest result
retire rhythm ribbon rice rich ride ridge right ring rise risk river road rock roof room root rope
rough round rubber rule run sad saddle safe sage said sail sailed sake salad sale sales salt same
sand sauce save say scale scene school science score sea seal sealed search seaside season seat
second secret section see seed seeds seek seem self selfish sell send sense sequence serve service
settle seven several shade shadow shake shall shape share sharp she shed sheep sheet shelf shell
shells shield shift shine ship shirt shoe shop shore short should shoulder show side sides sigh
sight sign silent silk silver similar simple since sing single sister sit six sixty size ski skies
skill skilled skirt sky sled sleek sleep slid slide slow slowly small smile smoke smooth sneeze
snow social soft soil solid solve some song soon sort sound soup source south space speak special
speed spell spend spoon sport spread spring square squeeze squirrel staff stage stairs stand star
start state stay steam steel step stick still stone stop store storm story straight strange stream
street strike strong student study style subject such sudden sugar suggest summer sun supper supply
support suppose sure surprise sweet swim symbol system table tail take talk tall target task taste
taxi tea teach teacher team tell term test text texture than thank that the their them then there
these they thin thing think third this though thought thread three through thumb ticket tide tiger
tight time tired title to today together tomorrow too tool top total touch toward towel tower town
toy track trade trail train travel treat tree trial trip trouble true trust truth try turn twelve
twenty twice two type typical umbrella uncle under unique unit until up upon us use useful usual
valley value various velvet very view village violin visit voice volume vote voyage wait walk wall
want warm was wash watch water wave wax way we wear weather week weight welcome well went were west
what wheat wheel when where which while white who whole why wide wild will win wind window wing
winter wire wise wish with within without wizard woman wonder wood word work world would write
wrong yard year yellow yes yesterday yet you young your zebra zero zigzag zip zone zoo zoom
