# Along Alder St
200 Alder St, 100 2nd Ave
200 Alder St, 300 Alder St, 100 3rd Ave
Railway: 300 Alder St | 400 Alder St, 100 Station Rd
400 Alder St, 500 Alder St, 100 Market Ave
500 Alder St, 100 Chapel Ave
# Along Birch St
100 Birch St, 200 1st Ave
100 Birch St, 200 Birch St, 100 2nd Ave, 200 2nd Ave
200 Birch St, 300 Birch St, 100 3rd Ave, 200 3rd Ave
Railway: 300 Birch St | 400 Birch St, 100 Station Rd, 200 Station Rd
400 Birch St, 500 Birch St, 100 Market Ave, 200 Market Ave
500 Birch St, 600 Birch St, 100 Chapel Ave, 200 Chapel Ave
600 Birch St, 200 Hill Rd, 1-40 Quarry Ln
# Along Main St
0 Main St, 100 Main St, 200 1st Ave, 300 1st Ave
100 Main St, 200 Main St, 200 2nd Ave, 300 2nd Ave
200 Main St, 300 Main St, 200 3rd Ave, 300 3rd Ave
Railway: 300 Main St | 400 Main St, 200 Station Rd, 300 Station Rd
400 Main St, 500 Main St, 200 Market Ave, 300 Market Ave
500 Main St, 600 Main St, 200 Chapel Ave, 300 Chapel Ave
600 Main St, 700 Main St, 200 Hill Rd, 300 Hill Rd
# Along Orchard St
100 Orchard St, 300 1st Ave, 400 1st Ave
100 Orchard St, 200 Orchard St, 300 2nd Ave, 400 2nd Ave
200 Orchard St, 300 Orchard St, 300 3rd Ave, 400 3rd Ave
Railway: 300 Orchard St | 400 Orchard St, 300 Station Rd, 400 Station Rd
400 Orchard St, 500 Orchard St, 300 Market Ave, 400 Market Ave
500 Orchard St, 600 Orchard St, 300 Chapel Ave, 1-40 Heron Ct
600 Orchard St, 300 Hill Rd
# Along Wharf St
100 Wharf St, 400 1st Ave
100 Wharf St, 200 Wharf St, 400 2nd Ave
200 Wharf St, 300 Wharf St, 400 3rd Ave
300 Wharf St, 400 Wharf St, 400 Station Rd
400 Wharf St, 400 Market Ave
