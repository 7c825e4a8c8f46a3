ÅR ÅRET ÅREN | year | Tolv månader; Skott kan det vara; Varv runt solen
AR | a hundred square metres | Ytmått; Hundradels hektar; Liten areal
ÖL ÖLET | beer | Humledryck; Dricks ur sejdel; Lager | 🍺 Sejdel
OS | fumes | Köksluft; Stekdoft; Spel med ringar
ÅL ÅLAR | eel | Hal fisk; Sargassoresenär; Fångas i homma
AL ALAR | alder | Strandträd; Kan vara klibbig; Rökspånsträd
EK EKAR EKEN | oak | Ollonträd; Ädelt virke; Växer i Rumskulla | 🌳 Lövträd
IS ISEN | ice | Fruset vatten; Rinkgolv; Bryts på våren | ⛸️ Skridsko
KO KOR | cow | Mjölkleverantör; Rosa i hagen; Råmar | 🐄 Ko
TE | tea | Dras i kanna; Engelsk dryck; Kommer i påse | 🍵 Tekopp
UR URET | clock | Tidvisare; Hör ihop med skur; Tickar | ⏰ Väckarklocka
BI BIN | bee | Kupbo; Flitig flygare; Honungsmakare | 🐝 Bi
RO | calm | Stillhet; Sköta årorna; Frid | 🚣 Roddbåt
TÅ TÅN | toe | Fotdel; Står dansösen på; Kan vara stor och lill
ED EDEN | oath | Svärs; Heligt löfte; Kraftuttryck
BY BYN BYAR | village | Liten ort; Vindstöt; Några gårdar
PO | the river Po | Flod i Italien; Rinner genom Turin; Kort men lång flod
OB | the river Ob | Sibirisk flod; Lönetillägg; Rinner mot Karahavet
EKA EKAN EKOR | rowing boat | Roddbåt; Ge genljud; Ligger vid bryggan | 🚣 Roddbåt
ÅRA ÅROR | oar | Ligger i klyka; Roddredskap; Har blad men är ingen växt | 🚣 Roddbåt
ARA | macaw | Stor papegoja; Brokig pratmakare; Regnskogsfågel | 🦜 Papegoja
ÄRA ÄRAN | honour | Heder; Följer med berömmelse; Hylla
ÖRA ÖRAT ÖRON | ear | Hörselorgan; Sitter på koppen; Har snäcka | 🍵 Tekopp
ORT ORTEN | place | Plats; Gruvgång; Samhälle
ÖRT ÖRTER | herb | Kryddväxt; Timjan till exempel; Växt utan ved | 🌿 Kvist
OST OSTAR | cheese | Pålägg; Väderstreck; Hyvlas | 🧀 Ost
ÖST | east | Där solen går upp; Höger på kartan; Inte väst | 🧭 Kompass
RAD RADER | row | Textlinje; Räcka; Finns i salongen
RÅD RÅDET | advice | Tips; Goda är dyra; Församling
RÖD RÖDA | red | Stoppfärg; Som en kokt kräfta; Falufärgad | 🏡 Stuga
HAL HALA | slippery | Glatt; Som en ål; Isig | ⛸️ Skridsko
HÅL HÅLET | hole | Finns i osten; Golfmål; Öppning | 🧀 Ost
HÄL | heel | Akilles svaghet; Bak på foten; Strumpdel
ÄLG ÄLGAR ÄLGEN | moose | Skogens konung; Syns på varningsskylt; Höstbyte | 🌲 Granskog
ORM ORMAR | snake | Kräldjur; Ömsar skinn; Frestare | 🐍 Orm
ÖRN ÖRNAR | eagle | Rovfågel; Två under par; Fåglarnas kung | 🦅 Örn
RÄV RÄVEN | fox | Mickel; Raskar över isen; Listig typ | 🦊 Räv
REN RENAR | reindeer | Fjälldjur; Nytvättad; Dikeskant | 🦌 Hjortdjur
SOL SOLEN | sun | Vår stjärna; Går upp i öster; Dagens ljus | ☀️ Sol
SNÖ SNÖN | snow | Vintertäcke; Skottas; Faller i flingor | ⛄ Snögubbe
SJÖ SJÖAR | lake | Vättern är en; Omges av land; Våg | 🚣 Roddbåt
HAV HAVET | sea | Stort vatten; Ocean; Böljan blå | ⛵ Segelbåt
ÄNG ÄNGAR | meadow | Blomstermark; Slås med lie; Grön yta | 🌼 Blomma
ASK | ash tree | Liten låda; Yggdrasil; Emblas make | 🌳 Lövträd
ALM | elm | Parkträd; Striden i Kungsträdgården; Ädellövträd | 🌳 Lövträd
ASP | aspen | Darrar; Tändsticksträd; Karpfisk | 🌳 Lövträd
LAT | lazy | Slö; Ovillig att jobba; Som en dagdrivare
LÅT LÅTAR | tune | Trudelutt; Spår på skivan; Spelmansstycke | 🎻 Fiol
TAK TAKET | roof | Högst på huset; Övre gräns; Karlssons adress | 🏡 Stuga
TÅG TÅGET | train | Går på räls; Procession; Grovt rep | 🚂 Ånglok
TAG | grip | Grepp; Liten stund; Görs med åran
BRO BROAR | bridge | Går över ån; Har spann; Finns till Öland | 🌉 Bro
ELD ELDEN | fire | Låga; Ett av elementen; Brasa | 🔥 Brasa
IDE | bear's den | Björnbo; Vinterlya; Sovplats i skogen | 🐻 Björn
IDÉ IDÉER | idea | Infall; Snilleblixt; Uppslag | 💡 Glödlampa
ODE | ode | Hyllningsdikt; Högstämd vers; Finns till glädjen
ÖDE ÖDET | fate | Lott; Folktom; Spinns av nornor
ORD ORDET | word | Glosa; Söks i krysset; Begärs på mötet
ÄRM | sleeve | Skjortdel; Gömmer ess; Kavlas upp
ARM ARMAR | arm | Kroppsdel; Fattig; Bläckfisken har åtta | 🐙 Bläckfisk
LÖK LÖKAR | onion | Tårdrypande grönsak; Läggs på laxen; Blir tulpan | 🌷 Tulpan
LOK | locomotive | Drar vagnar; Först i tåget; Står i stall | 🚂 Ånglok
NÄT NÄTET | net | Fiskeredskap; Spindelverk; Delar tennisbanan | 🐟 Fisk
SÄL SÄLAR | seal | Kobbliggare; Kutens mamma; Vikare | 🐟 Fisk
SAL | hall | Stort rum; Plats för bal; Finns på sjukhus | 🏰 Slott
ÄGG ÄGGET | egg | Värps; Påskmat; Har gula | 🐔 Höna
UDD | point | Spets; Skärpa; Främst på pilen
ÅRE | a ski resort | Skidort; Jämtländsk fjällby; Ligger under Skutan | 🎿 Skidor
INN | the river Inn | Alpflod; Rinner genom Tyrolen; Biflod till Donau
ESS | ace | Högt kort; Toppspelare; Sänkt ton | 🃏 Spelkort
TON TONER | note | Tusen kilo; Klang; Ska vara god | 🎻 Fiol
ROS ROSOR | rose | Taggig skönhet; Beröm; Motsats till ris | 🌼 Blomma
LAX LAXAR | salmon | Gravas; Tusenlapp; Hoppar i forsen | 🐟 Fisk
BOK BOKEN | book | Har rygg och blad; Skånskt träd; Lånas på bibblan | 📚 Böcker
GÅS GÄSS | goose | Mårtensmat; Akka till exempel; Bar Nils
GAS | gas | Ges med pedal; Flyktigt ämne; Fyller ballongen | 🎈 Ballong
EMÅN | a small river | Liten flod i Småland; Malens hemvatten; Rinner förbi Vetlanda; Mynnar i Kalmarsund
AARE | the river Aare | Schweizisk flod; Rinner genom Bern; Biflod till Rhen
ISAR | the river Isar | Flod i Bayern; Rinner genom München; Känns kallt
ARIA ARIOR | aria | Operasolo; Divans nummer; Sjungs av sopran | 🎭 Masker
ORRE ORRAR | black grouse | Spelar på myren; Skogshöns; Har lyrformad stjärt | 🌲 Granskog
OTTA OTTAN | early morning | Tidig timme; Arla stund; Före gryningen | ⏰ Väckarklocka
ÅTTA | eight | Två fyror; Skridskofigur; Följer på sju | 🐙 Bläckfisk
ETTA ETTOR | number one | Liten lägenhet; Vinnare; Lägsta växeln | 🏆 Pokal
ANKA ANKOR | duck | Kalle är en; Falsk nyhet; Vaggar | 🦆 Anka
ÄNKA | widow | Efterlevande; Glad i operett; Svart spindel
MÅNE MÅNEN | moon | Nattlykta; Drabant; Kal fläck | 🌙 Måne
GRAN GRANAR | spruce | Julträd; Bär kottar; Kläs i december | 🌲 Granskog
TALL TALLAR | pine | Fura; Barrträd; Står på mon | 🌲 Granskog
SKOG SKOGEN | forest | Många träd; Svampmark; Grönt guld | 🌲 Granskog
KATT KATTER | cat | Spinner; Har nio liv; Pelle Svanslös | 🐈 Katt
HUND HUNDAR | dog | Bästa vän; Skäller; Går i koppel | 🐕 Hund
HÄST HÄSTAR | horse | Springare; Täljs i Nusnäs; Går i skritt | 🐎 Häst
HÖST HÖSTEN | autumn | Lövfällningstid; Följer sommaren; Skördetid | 🍄 Svamp
HAST | haste | Brådska; Fläng; Stor fart
SILL SILLEN | herring | Midsommarmat; Läggs in; Matjes | 🐟 Fisk
FIKA | coffee break | Svensk paus; Kaffe med dopp; Trängta | ☕ Kaffekopp
KAKA KAKOR | biscuit | En av sju sorter; Söker maka; Dopp | ☕ Kaffekopp
BRÖD | bread | Limpa; Dagligt behov; Jäser
SAGA SAGOR | fairy tale | Godnattläsning; Slutar lyckligt; Det var en gång | 📚 Böcker
SÄGA | to say | Yttra; Tala om; Nämna
SÅGA | to saw | Kapa ved; Ge usel kritik; Dra timmerstockar
VASS | reed | Strandgräs; Nyslipad; Skarp | 🦆 Anka
SKÄR | skerry | Kobbe; Rosa; Tas på isen | ⛵ Segelbåt
KÖRA | to drive | Ratta; Missa tentan; Sitta vid tömmarna | 🚗 Bil
KORA | to elect | Utse; Välja vinnare; Kröna | 🏆 Pokal
NORR | north | Uppåt på kartan; Dit nålen pekar; Kall riktning | 🧭 Kompass
ODEN | Odin | Enögd gud; Sleipners ryttare; Har två korpar
IDUN | a Norse goddess | Äppelgudinna; Brages maka; Höll asarna unga | 🍎 Äpple
ASAR | the Norse gods | Nordiska gudar; Bor i Asgård; Tor och Balder
ÅSAR | ridges | Höjdryggar; Istidsminnen; Bär upp taket
ÅSNA ÅSNOR | donkey | Ior; Envist djur; Står mellan hötappar
ÅSKA ÅSKAN | thunder | Tors muller; Följer blixten; Oväder | ☔ Paraply
ASKA | ash | Brasrest; Fenix ursprung; Sprids av vulkan | 🔥 Brasa
REGN REGNET | rain | Nederbörd; Står som spön; Skur | ☔ Paraply
MOLN | cloud | Himmelstuss; Lagrar filer; Skymmer solen | ☀️ Sol
VIND VINDAR | wind | Fyller seglet; Översta förrådet; Bris | ⛵ Segelbåt
FIOL | violin | Har fyra strängar; Spelmansdon; Stråkinstrument | 🎻 Fiol
VALS | waltz | Dans i tretakt; Liten lögn; Rulle | 🎻 Fiol
DIKT DIKTER | poem | Poem; Påhitt; Verk av Boye | 📚 Böcker
ÖGON | eyes | Själens speglar; Prickar på tärning; Synorgan | 🦉 Uggla
NÄSA | nose | Kran; Växte på Pinocchio; Morot på snögubben | ⛄ Snögubbe
TORN | tower | Schackpjäs; Hög byggnad; Rapunzels hem | 🏰 Slott
TÖRN | bump | Stöt; Vaktpass; Knuff
KUNG KUNGAR | king | Monark; Sätts i schack; Bär krona | 👑 Krona
LÄRA | to learn | Doktrin; Plugga in; Undervisa
UTAN | without | I avsaknad av; Inte med; Minus
ENAR | junipers | Stickiga buskar; Förlikar; Smörknivsvirke
ÄTRAN | a river | Halländsk å; Rinner genom Falkenberg; Laxvatten i väst
OPERA OPEROR | opera | Tosca till exempel; Sjunget drama; Verk av Verdi | 🎭 Masker
ARENA ARENOR | arena | Tävlingsplats; Stadion; Skådeplats | ⚽ Fotboll
STUGA STUGOR | cottage | Röd med vita knutar; Sommarbostad; Torp | 🏡 Stuga
BJÖRN | bear | Nalle; Sover i ide; Bamse | 🐻 Björn
BJÖRK | birch | Vit stam; Ger näver; Bastukvast | 🌳 Lövträd
UGGLA UGGLOR | owl | Nattjägare; Anas i mossen; Hoar | 🦉 Uggla
SVAMP | mushroom | Plockas i korg; Suger upp; Karljohan | 🍄 Svamp
ÄPPLE ÄPPLEN | apple | Faller nära trädet; Kiviksfrukt; Tells måltavla | 🍎 Äpple
KAFFE | coffee | Påtår; Bryggs; Svart dryck | ☕ Kaffekopp
BULLE BULLAR | bun | Kanelsnurra; Fikabröd; Taxi | ☕ Kaffekopp
SEMLA SEMLOR | cream bun | Fettisdagsgott; Hetvägg; Har lock och mandelmassa
TÅRTA TÅRTOR | cake | Kalasmat; Prinsess är en; Bär ljus | 🎂 Tårta
KALAS | party | Fest; Bjudning; Toppen | 🎈 Ballong
TOMTE TOMTAR | gnome | Vill ha gröt; Klapputdelare; Ensam vaken | 🎅 Tomte
LUCIA | Saint Lucy | Ljusdrottning; Kommer den trettonde; Går först i vitt
TROLL | troll | Spricker i solen; Bauers figur; Bor under bron | 🌉 Bro
SLOTT | palace | Kungabostad; Gripsholm; Byggs av sand | 🏰 Slott
KRONA KRONOR | crown | Svenskt mynt; Trädtopp; Kunglig hatt | 👑 Krona
SEGEL | sail | Fock; Hissas; Fångar vind | ⛵ Segelbåt
FJÄLL | mountain | Kalt berg; Fiskens pansar; Sarek har många | 🎿 Skidor
SKIDA SKIDOR | ski | Vallas; Ärtbalja; Vasaloppsdon | 🎿 Skidor
ÖLAND | Öland | Solens och vindarnas ö; Har alvar; Borgholms landskap | 🌉 Bro
ÅLAND | Åland | Mariehamns örike; Självstyrande öar; Färjemål
VISBY | Visby | Ringmursstad; Rosornas stad; Gotländsk hamn
KARTA KARTOR | map | Atlasblad; Orienterarens stöd; Har skala | 🧭 Kompass
LAMPA LAMPOR | lamp | Ljuskälla; Aladdins fynd; Har skärm | 💡 Glödlampa
PENNA PENNOR | pen | Lösarens verktyg; Vässas; Fjäder
ROMAN | novel | Lång berättelse; Verk av Lagerlöf; Tjock bok | 📚 Böcker
CYKEL CYKLAR | bicycle | Hoj; Kretslopp; Trampas | 🚲 Cykel
PEDAL | pedal | Trampa; Finns under pianot; Fotspak | 🚲 Cykel
LAGOM | just enough | Är bäst; Varken mer eller mindre; Svenskt mått
ORIGO | origin | Nollpunkt; Där axlar möts; Mitt i grafen
ANANAS | pineapple | Taggig frukt; Omstridd på pizza; Kommer i ringar
ETAPP | stage | Delsträcka; Dagsmarsch; Del av touren | 🚲 Cykel
IRENE | Irene | Huss i deckare; Fredligt namn; Kejsarinna i Bysans
EKORRE | squirrel | Satt i granen; Kottgnagare | 🐿️ Ekorre
LINGON | lingonberry | Skogens röda guld; Sylt till köttbullar | 🌲 Granskog
BLÅBÄR | bilberry | Nybörjare; Soppa i Vasaloppet | 🌿 Kvist
KRÄFTA KRÄFTOR | crayfish | Augustimat; Går baklänges | 🦞 Kräfta
SOMMAR | summer | Ledig årstid; Pratas i radio | ☀️ Sol
VINTER | winter | Kall årstid; Kung Bores tid | ⛄ Snögubbe
BRYGGA | jetty | Badplats; Göra kaffe | 🚣 Roddbåt
KOMPIS | friend | Polare; God vän | 🐕 Hund
TEATER | theatre | Tiljornas hus; Dramaten | 🎭 Masker
NYCKEL NYCKLAR | key | Låser upp; Lösningen | 🔑 Nyckel
SPEGEL | mirror | Svarar drottningen; Visar dig själv
TULPAN | tulip | Vårlök; Holländsk blomma | 🌷 Tulpan
FJÄRIL | butterfly | Syns på Haga; Före detta larv | 🦋 Fjäril
HUMLA HUMLOR | bumblebee | Lurvig surrare; Flyger ändå | 🐝 Bi
NISSAN | the river Nissan | Rinner genom Halmstad; Japansk bil | 🚗 Bil
SILJAN | Lake Siljan | Dalasjö; Vatten vid Rättvik
KIRUNA | Kiruna | Stad som flyttar; Gruvort i norr | 🦌 Hjortdjur
VIKING | Viking | Långskeppsfarare; Röde Orm | 🐍 Orm
PLANET | planet | Mars är en; Går i bana | 🚀 Raket
RAKET RAKETER | rocket | Nyårspjäs; Skjuts upp från Esrange | 🚀 Raket
TRUMMA | drum | Slaginstrument; Går under vägen | 🥁 Trumma
ORKIDÉ | orchid | Guckusko; Fönsterblomma | 🌼 Blomma
GRYNING | dawn | Dagens början; Första ljuset | ☀️ Sol
SMULTRON | wild strawberry | Träs på strå; Har sitt ställe | 🍓 Bär
HJORTRON | cloudberry | Myrens guld; Gul sylt | 🍓 Bär
PARAPLY | umbrella | Regnskydd; Poppins färdmedel | ☔ Paraply
KOMPASS | compass | Visar norr; Har nål och ros | 🧭 Kompass
BALLONG | balloon | Andrées farkost; Blåses upp | 🎈 Ballong
DRAGSPEL | accordion | Bälginstrument; Jularbos don
FOTBOLL | football | Lagsport; Läderkula | ⚽ Fotboll
VITSIPPA | wood anemone | Vårmatta i backen; Morsdagsblomma | 🌼 Blomma
MASKROS | dandelion | Gult ogräs; Blir en fjunboll | 🌼 Blomma
LÄNGTAN | longing | Trånad; Saknad
ÄVENTYR | adventure | Spännande färd; Vågstycke
GOTLAND | Gotland | Raukarnas ö; Har gutar
VÄTTERN | Lake Vättern | Cyklas runt; Omger Visingsö | 🚲 Cykel
DALARNA | Dalarna | Kurbitslandskap; Zorns hemtrakt | 🐎 Häst
KORSORD | crossword | Det du löser nu; Rutigt nöje
MELODI | melody | Det man nynnar; Visans toner | 🎻 Fiol
ISTAPP ISTAPPAR | icicle | Hänger från taket; Frusen droppe | ⛄ Snögubbe
LYKTA LYKTOR | lantern | Lyser i mörkret; Diogenes bar en | 💡 Glödlampa
NORRSKEN | northern lights | Polarljus; Dansar över Abisko | 🌙 Måne
SKÄRGÅRD | archipelago | Tusen öar; Saltkråkans värld | ⛵ Segelbåt
IGELKOTT | hedgehog | Taggig gäst; Sover i lövhögen | 🦔 Igelkott
KANTARELL | chanterelle | Gul läckerhet; Steks i smör | 🍄 Svamp
MIDSOMMAR | midsummer | Stångens helg; Små grodornas tid | 🌼 Blomma
DALAHÄST | Dala horse | Röd souvenir; Täljd och målad | 🐎 Häst
KANELBULLE | cinnamon bun | Firas i oktober; Snurra med pärlsocker | ☕ Kaffekopp
SNÖGUBBE | snowman | Smälter i mars; Rullad figur | ⛄ Snögubbe
FYRTORN | lighthouse | Långe Jan; Blinkar vid kusten | ⛵ Segelbåt
BIBLIOTEK | library | Lånehus; Tyst boksal | 📚 Böcker
REGNBÅGE | rainbow | Sju färger; Har guld vid foten | ☔ Paraply
SJÖJUNGFRU | mermaid | Sitter i Köpenhamn; Kvinna med fena | 🐙 Bläckfisk
HÄNGMATTA | hammock | Binds mellan träd; Gungande vila | 🌳 Lövträd
PEPPARKAKA | ginger biscuit | Gör dig snäll; Byggs det hus av | 🎅 Tomte
SOLROS | sunflower | Van Goghs motiv; Hög och gul | 🌼 Blomma
SVALA SVALOR | swallow | Flyger lågt före regn; En gör ingen sommar
VÅFFLA VÅFFLOR | waffle | Gräddas i järn; Har fem hjärtan | 🍓 Bär
KOJA KOJOR | hut | Byggs i träd; Motsats till slott; Enkelt krypin | 🌳 Lövträd
MYRA MYROR | ant | Stackbo; Drar sitt strå; Flitig insekt
VARG VARGAR | wolf | Gråben; Ylar; Åt mormor | 🌙 Måne
SVAN SVANAR | swan | Ful ankunge som vuxen; Vit simmare; Dansas i balett | 🦆 Anka
HARE HARAR | hare | Jösse; Farthållare; Långöra
LJUS | light | Stöps; Blond; Tänds i advent | 🎂 Tårta
RUNA RUNOR | rune | Ristat tecken; Minnesord; Finns på Rökstenen
TORG | square | Handelsplats; Sergels är ett; Stadens mitt
KUST | coast | Strandlinje; Är hög i Ångermanland; Där land tar slut
GÅTA GÅTOR | riddle | Klurig fråga; Sfinxens prov; Mysterium | 🔑 Nyckel
GATA GATOR | street | Stadsväg; Har husnummer; Kantas av trottoar | 🚗 Bil
