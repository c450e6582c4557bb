access=access accessible=access activate=activ activities=activ activity=activ actually=actual
added=ad adding=ad additional=addit addresses=address adjustable=adjust adjustment=adjust
adoption=adopt agreed=agre airliner=airlin all=all allowance=allow alternative=altern
analogousli=analog analogy=analog angulariti=angular anonymous=anonym applicable=applic
application=applic argument=argument as=as assembly=assembl assignment=assign associated=associ
asynchronous=asynchron asynchronously=asynchron authorization=author authorizer=author
automatically=automat available=avail based=base bashism=bashism be=be beginning=begin being=be
beschikking=beschik betrekking=betrek biology=biologi bled=bled bowdlerize=bowdler boxing=box
business=busi by=by callousness=callous capabilities=capabl capacity=capac caress=caress
caresses=caress cats=cat cease=ceas centrality=central certificate=certif champion=champion
changed=chang checksumming=checksum circumstances=circumst class=class classes=class
communism=commun compatibility=compat compatible=compat conditional=condit configuration=configur
conflated=conflat conformabli=conform connectivity=connect constant=constant container=contain
controll=control correctness=correct created=creat creating=creat creation=creation creator=creator
current=current currently=current date=date debugging=debug decisiveness=decis defensible=defens
dependencies=depend dependency=depend dependent=depend deployment=deploy description=descript
diffed=dif different=differ differentli=differ diffing=dif digitizer=digit disabled=disabl
disabling=disabl discrepancy=discrep doubly=doubli doxxed=dox doxxing=dox during=dure
effective=effect effectiveness=effect electrical=electr electriciti=electr element=element
embedded=embed embedding=embed emitted=emit enabled=enabl enabling=enabl entity=entiti entries=entri
environment=environ equality=equal equivalent=equival exceed=exce exceeds=exce executable=execut
expression=express failing=fail falling=fall fancy=fanci feed=feed feudalism=feudal files=file
filing=file fizzed=fizz flagged=flag flags=flag following=follow formaliti=formal formalize=formal
formative=form formatted=format formatting=format freely=freeli function=function
functionality=function generalizations=gener generated=gener generator=gener give=give global=global
globbed=glob globbing=glob goodness=good grabbed=grab grabbing=grab guaranteed=guarante
gyroscopic=gyroscop happy=happi hesitanci=hesit hissing=hiss homologou=homolog homologous=homolog
hopeful=hope hopefulness=hope hopping=hop idempotency=idempot identical=ident identifier=identifi
identity=ident immediately=immedi important=import indicates=indic indicating=indic
ineffectiveness=ineffect inference=infer information=inform informational=inform initial=initi
initialization=initi initialize=initi initialized=initi initializer=initi initializing=initi
install=instal installed=instal instance=instanc internal=intern internationalization=internation
irritant=irrit is=is iterator=iter likely=like live=live local=local logged=log logging=log
maintenance=mainten making=make management=manag mapped=map mapping=map mappings=map
meaningful=meaning mechanism=mechan mechanisms=mechan mislukking=misluk morphism=morphism
motoring=motor multiplicity=multipl my=my named=name need=need needed=need negative=neg
number=number occurred=occur omitted=omit only=onli operating=oper operation=oper operational=oper
operator=oper opinion=opinion optimization=optim optimized=optim optimizer=optim optimizing=optim
optional=option organization=organ organizational=organiz original=origin oscillators=oscil
other=other padded=pad padding=pad parallelism=parallel parameter=paramet performance=perform
permission=permiss pinned=pin planned=plan plastered=plaster policy=polici ponies=poni
portability=portabl positional=posit positive=posit possibly=possibl predication=predic
preferred=prefer previously=previous priority=prioriti probably=probabl probate=probat
process=process processes=process programmed=program programming=program properties=properti
public=public publicity=public quality=qualiti raceenabled=raceen radicalli=radic randomness=random
rate=rate rational=ration reality=realiti really=realli recently=recent recurring=recur
recursive=recurs redundancy=redund redundant=redund reference=refer references=refer referred=refer
referring=refer relational=relat relative=rel relevant=relev rely=reli replacement=replac
represents=repres requirements=requir resizing=resiz resource=resourc respectively=respect
responsiveness=respons revival=reviv revved=rev revving=rev roll=roll running=run scanned=scan
scanning=scan scrubbing=scrub security=secur sensibiliti=sensibl sensitiviti=sensit setting=set
settings=set shared=share sibling=sibl silently=silent simplicity=simplic simultaneously=simultan
sing=sing size=size sized=size skipped=skip skipping=skip sky=sky sniffing=snif snowed=snow
specced=spec speccing=spec specific=specif specified=specifi specifies=specifi specify=specifi
speed=speed state=state statement=statement static=static stopped=stop string=string stubbed=stub
stuffing=stuf successful=success summed=sum synchronous=synchron synchronously=synchron
syscall=syscal tagged=tag tagging=tag tanned=tan technology=technolog tenancy=tenanc
terminology=terminolog the=the thing=thing this=thi ties=ti topology=topolog toying=toi
transferring=transfer trekked=trek trekking=trek trimmed=trim trimming=trim triplicate=triplic
troubled=troubl typically=typic typing=type uninitialized=uniniti used=us useful=us usefulness=us
using=us usually=usual valenci=valenc value=valu version=version vietnamization=vietnam vileli=vile
want=want will=will you=you zou=zou
