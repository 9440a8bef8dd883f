claim,item,decision,note
C2,F4,rejected,Hers has a wooden handle
,F1,disposed,Soaked through
C3,,withdrawn,Found them at home
