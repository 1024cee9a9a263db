a an the this that these those some any each every all both either neither no none other another
such same own several many much more most few less least enough half whole lot bit kind sort part
one two three four five six seven eight nine ten first second third last next hundred thousand dozen

i me my mine myself you your yours yourself he him his himself she her hers herself it its itself we
us our ours ourselves they them their theirs themselves who whom whose which what whatever whoever
someone somebody something anyone anybody anything everyone everybody everything nobody nothing
somewhere anywhere everywhere nowhere somehow im ive dont didnt couldnt wasnt cant

about above across after against ahead along alongside among apart around as aside at away back
before behind below beneath beside between beyond by despite down during except for forward from in
inside instead into like near nearby of off on onto out outside over past since through throughout
till to toward towards under underneath until up upon with within without

and or but nor so yet if because although though unless whether while when whenever where wherever
why how than then there here not yes ok okay oh also too very quite rather really just only even
still again already always never ever often sometimes once twice now soon later ago almost maybe
perhaps probably actually apparently suddenly slowly quickly finally eventually completely exactly
anyway else together well pretty

am is are was were be been being do does did done doing have has had having can cannot could may
might must shall should will would

appear appeared arrive arrived ask asked asking became become began begin bring brought call called
calling came carried carry carrying changed climbed come coming decided end ended feel feeling fell
felt fill filled find finding followed found gave get getting give given giving go goes going gone
got happen happened happening hear heard held hold holding keep keeping kept knew know knowing known
leave leaving left let lived look looked looking made make making mean meant meet met move moved
moving need needed notice noticed open opened passed picked pulled pushed put putting ran reach
reached realise realised realize realized run said sat saw say saying see seeing seem seemed seen
show showed sit sitting stand standing start started stay stayed stood stop stopped suppose supposed
take taken taking talk talked talking tell telling think thinking thought told took tried try trying
turn turned turning use used wait waited waiting walk walked walking want wanted watch watched
watching wear wearing went wore

dream dreamed dreaming dreamt woke wake waking awake asleep remember remembered recall night tonight
morning today yesterday day time thing stuff way place people person side top middle front reason

able bad big different full good great huge large little long new normal odd old real right small
strange sure tiny weird
