// Whether the person who is looking is a client. The server only says what they may do, and only a
// client may keep a log or open a voyage.
import ../../src/voyages { ShownVoyage, VoyageList }

// A client who has become an analyst is still the client of their own voyages.
pub fn is_client_of(voyage: ShownVoyage) -> Bool { voyage.allowed.has(:keep_log) }

// But they get an analyst's list.
pub fn is_client_in(list: VoyageList) -> Bool { list.may_open }
