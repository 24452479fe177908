no,order,item
C1,1001,Fountain pen
C2,1002,Blue ink
C1,1003,Notebook
C9,1004,Stapler
