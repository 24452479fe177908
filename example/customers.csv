no,name,email,post
C1,Ann Müller,ann@example.com,"1 High St
Leeds"
C2,Bob Stone,bob@example.com,"2 Mill Lane
York"
C3,Cy Young,cy@example.com,
