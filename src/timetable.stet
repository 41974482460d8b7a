// The railway as staff have described it. Anyone who is signed in may read all of it.
import server/store
import ./station { Station }

pub type Timetable { pub stations: store.Table<Text, Station> = store.Table() }

pub Timetable is store.Tables
