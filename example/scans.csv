scanned,barcode,tenant,location
2027-01-04 09:40,420100019400111899223100441017,Ann Lee,Dock
2027-01-04 09:41,036000291452,Bo Diaz,Dock
2027-01-04 09:42,420100019405511899223100603431,Cy Okafor,Dock
2027-01-04 09:43,420100019400111899223100999962,Ida Moss,Dock
2027-01-04 09:44,420100019405511899223100819655,Eli Stern,Dock
2027-01-04 11:05,1Z999AA10123456784,Fay Wong,Mailroom
2027-01-04 11:06,1Z48X2E30391000002,Halden LLP,Mailroom
2027-01-04 11:06,1Z48X2E30391000011,Halden LLP,Mailroom
2027-01-04 11:07,1Z48X2E30391000020,Halden LLP,Mailroom
2027-01-04 12:00,420100019400111899223100441017,,Shelf 4
2027-01-04 13:30,9622001900008000296100774912345678,Gus Rao,Mailroom
