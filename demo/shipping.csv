plan,region,size,speed,shipping
free,home,letter,normal,no charge
free,home,letter,express,courier
free,home,parcel,normal,post
free,home,parcel,express,courier
free,eu,letter,normal,post
free,eu,letter,express,courier
free,eu,parcel,normal,post
free,eu,parcel,express,courier
free,us,letter,normal,post
free,us,letter,express,courier
free,us,parcel,normal,post
free,us,parcel,express,courier
free,island,letter,normal,post
free,island,parcel,normal,post
plus,home,letter,normal,no charge
plus,home,letter,express,courier
plus,home,parcel,normal,no charge
plus,home,parcel,express,courier
plus,home,pallet,normal,freight
plus,eu,letter,normal,no charge
plus,eu,letter,express,courier
plus,eu,parcel,normal,no charge
plus,eu,parcel,express,courier
plus,eu,pallet,normal,freight
plus,us,letter,normal,no charge
plus,us,letter,express,courier
plus,us,parcel,normal,no charge
plus,us,parcel,express,courier
plus,us,pallet,normal,freight
plus,island,letter,normal,no charge
plus,island,parcel,normal,no charge
pro,home,letter,normal,no charge
pro,home,letter,express,no charge
pro,home,parcel,normal,no charge
pro,home,parcel,express,no charge
pro,home,pallet,normal,freight
pro,eu,letter,normal,no charge
pro,eu,letter,express,no charge
pro,eu,parcel,normal,no charge
pro,eu,parcel,express,no charge
pro,eu,pallet,normal,freight
pro,us,letter,normal,no charge
pro,us,letter,express,no charge
pro,us,parcel,normal,no charge
pro,us,parcel,express,no charge
pro,us,pallet,normal,freight
pro,island,letter,normal,no charge
pro,island,parcel,normal,no charge
