ability=abil aktuelle=aktuel are=ar autoscaling=autosc baaed=baa baalism=baalism baenci=baenci
baful=baful bahhed=bah bahhing=bah baicate=baicat baiciti=baiciti baiviti=baiviti baization=baizat
bajjed=baj bajjing=baj baousli=baousli baqqed=baq baqqing=baq batababling=batab batfuled=bat
batfuling=bat bawwed=baw bawwing=baw cleaness=cleaness cls=cl colloquialism=colloqui
considered=consid csses=css disagreement=disagr dotted=dot erring=er fixes=fix fizer=fizer
freeing=free gently=gentli keyed=kei native=nativ newe=new passes=pass phsyical=phsyical
previous=previou quantization=quantiz realize=realiz rred=rred sched=sched sed=sed single=singl
sizing=size starred=star stated=state stating=state tentativeness=tent translator=translat
trbbed=trbbed trbbing=trbbing trbling=trbling trcced=trcced trccing=trccing trdded=trdded
trdding=trdding trebuie=trebui trffed=trffed trffing=trffing trgged=trgged trgging=trgging
trhhed=trhhed trhhing=trhhing tried=tri trjjed=trjjed trjjing=trjjing trkked=trkked trkking=trkking
trmmed=trmmed trmming=trmming trnned=trnned trnning=trnning trpped=trpped trpping=trpping
trqqed=trqqed trqqing=trqqing trrring=trrring trtional=trtional trtted=trtted trtting=trtting
trvved=trvved trvving=trvving trwwed=trwwed trwwing=trwwing trxxed=trxxed trxxing=trxxing
weaknesses=weak xeyes=xey
