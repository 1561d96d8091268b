// A small directory for trying the app out. The towns and provinces are real, but the offices,
// landmarks and nicknames are made up, and so are some of the villages.
import ../share/office { Office }

pub const places: Str = embed "sample.csv"

pub fn offices() -> List<Office> {
  [
    branch("Bangued", "Taft Street, Bangued, Abra", "(074) 555 0101"),
    branch("Cabanatuan", "Maharlika Highway, Cabanatuan City, Nueva Ecija", "(044) 555 0102"),
    branch("Catarman", "Bonifacio Street, Catarman, Northern Samar", "(055) 555 0103"),
    branch("Cebu Colon", "Colon Street, Cebu City", "(032) 555 0104"),
    branch("Lipa", "C. M. Recto Avenue, Lipa City, Batangas", "(043) 555 0105"),
    branch("Lucena", "Quezon Avenue, Lucena City, Quezon", "(042) 555 0106"),
    branch("Ormoc", "Real Street, Ormoc City, Leyte", "(053) 555 0107"),
    branch("Santiago", "City Road, Santiago City, Isabela", "(078) 555 0108"),
    branch("Siargao", "Public Market, Dapa, Surigao del Norte", "(086) 555 0109"),
    branch("Tacloban", "Justice Romualdez Street, Tacloban City, Leyte", "(053) 555 0110"),
    branch("Tagbilaran", "C. P. Garcia Avenue, Tagbilaran City, Bohol", "(038) 555 0111"),
    branch("Tagum", "Pioneer Avenue, Tagum City, Davao del Norte", "(084) 555 0112"),
    branch("Valencia", "Sayre Highway, Valencia City, Bukidnon", "(088) 555 0113"),
  ]
}

fn branch(name: office.OfficeName, address: office.Address, phone: office.ShortText) -> Office {
  Office { name, address, phone, hours: "Mon to Sat, 8 am to 5 pm" }
}
