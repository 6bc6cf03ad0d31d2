carrier,cart,arrived,tracking,tenant,master,boxes
USPS,A,2027-01-04 09:00,9400 1118 9922 3100 4410 17,Ann Lee,,
USPS,A,2027-01-04 09:00,9400 1118 9922 3100 5283 24,Bo Diaz,,
USPS,A,2027-01-04 09:00,9405 5118 9922 3100 6034 31,Cy Okafor,,
USPS,A,2027-01-04 09:00,9400 1118 9922 3100 7765 48,Dee Park,,
USPS,A,2027-01-04 09:00,9405 5118 9922 3100 8196 55,Eli Stern,,
UPS,B,2027-01-04 10:30,1Z999AA10123456784,Fay Wong,,
UPS,B,2027-01-04 10:30,1Z48X2E30391000011,Halden LLP,1Z48X2E30391000002,3
UPS,B,2027-01-04 10:30,1Z48X2E30391000020,Halden LLP,1Z48X2E30391000002,3
UPS,B,2027-01-04 10:30,1Z48X2E30391000039,Halden LLP,1Z48X2E30391000002,3
FedEx,C,2027-01-04 13:15,7749 1234 5678,Gus Rao,,
