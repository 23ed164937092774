street,district
Main St,Northside
Maine St,Harborview
Beach Rd,Harborview
Beech Rd,Eastfield
High St,Eastfield
High St,West End
Church St,Old Town
St Johns Rd,Old Town
St Marys Ave,Northside
N Willow Dr,Northside
S Willow Dr,Northside
Dr Martin Luther King Jr Blvd,West End
W 42nd St,West End
Seven Sisters Rd,Eastfield
Broadway,Old Town
Pacific Hwy,Harborview
Orchard Ct,Eastfield
