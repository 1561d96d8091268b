name,kind,town,province,landmark,nicknames,old names,office
San Isidro,town,,Abra,,,,Bangued
San Isidro,town,,Bohol,Kilab-Kilab Falls,,,Tagbilaran
San Isidro,town,,Davao Oriental,Mount Hamiguitan,,,Tagum
San Isidro,town,,Isabela,,,,Santiago
San Isidro,town,,Leyte,San Isidro port,,,Ormoc
San Isidro,town,,Northern Samar,Ferry terminal,,,Catarman
San Isidro,town,,Nueva Ecija,,,,Cabanatuan
San Isidro,town,,Surigao del Norte,Pacifico Beach,,,Siargao
San Isidro,village,Palo,Leyte,Rice mill,Ilawod,,Tacloban
San Isidro,village,Dulag,Leyte,Elementary school,,,Tacloban
San Isidro,village,Baybay City,Leyte,Copra warehouse,Crossing,,Ormoc
San Isidro,village,,Leyte,Hanging bridge,,,Ormoc
San Isidro,village,Tagbilaran City,Bohol,Public market,,,Tagbilaran
San Isidro,village,Pilar,Bohol,Malinao Dam,,,Tagbilaran
San Isidro,village,Talisay City,Cebu,Covered court,,,Cebu Colon
San Isidro Norte,village,Lipa City,Batangas,,Ilaya,,Lipa
San Isidro Sur,village,Lipa City,Batangas,,Ibaba,,Lipa
San Isidro,village,Lopez,Quezon,Railway crossing,,,Lucena
San Isidro,village,Quezon,Bukidnon,Sugar mill,,,Valencia
San Isidro,village,Cabanatuan City,Nueva Ecija,,,,Cabanatuan
Bagong Silang,village,Echague,Isabela,Corn dryer,,San Isidro,Santiago
Magsaysay,village,Bobon,Northern Samar,San Isidro chapel,San Isidro,,Catarman
Santo Niño,village,Cebu City,Cebu,Basilica,,,Cebu Colon
Santo Niño,village,Tacloban City,Leyte,Relocation site,,,Tacloban
Santo Niño,village,Tanauan,Leyte,,Haclagan,,Tacloban
Santo Niño,village,Lipa City,Batangas,,,,Lipa
Santo Niño,village,Gapan City,Nueva Ecija,Slipper factory,,,Cabanatuan
Santo Niño,village,Panabo City,Davao del Norte,Banana plantation,,,Tagum
Santo Niño,village,,,,,,
San Roque,town,,Northern Samar,,,,Catarman
San Roque,village,Tanauan,Leyte,Fish landing,,,Tacloban
San Roque,village,Tolosa,Leyte,,,,Tacloban
San Roque,village,Talisay City,Cebu,Seawall,,,Cebu Colon
San Roque,village,Liloan,Cebu,Lighthouse road,,,Cebu Colon
San Roque,village,Baclayon,Bohol,,,,Tagbilaran
San Jose,village,Tacloban City,Leyte,Airport,,,Tacloban
San Jose,village,Dulag,Leyte,,,,Tacloban
San Jose,town,,Batangas,Egg farms,,,Lipa
San Jose City,town,,Nueva Ecija,,,,Cabanatuan
San Jose,village,Talibon,Bohol,,,,Tagbilaran
Santa Cruz,village,Jaro,Leyte,,,,Tacloban
Santa Cruz,village,Cebu City,Cebu,,,,Cebu Colon
Santa Cruz,village,Calape,Bohol,Mangrove boardwalk,,,Tagbilaran
Santa Cruz,village,Guinayangan,Quezon,,,,
Poblacion,village,Bumbaran,Lanao del Sur,,,,Valencia
Poblacion,village,Monkayo,Davao de Oro,Municipal hall,Sentro,,Tagum
Poblacion,village,Nabunturan,Davao de Oro,Provincial capitol,,,Tagum
Poblacion,village,Quezon,Bukidnon,,Kiokong,,Valencia
Poblacion,village,Panglao,Bohol,Watchtower,,,Tagbilaran
Amai Manabilang,town,,Lanao del Sur,,,Bumbaran,Valencia
Malitbog,village,Calinog,Iloilo,,,,
