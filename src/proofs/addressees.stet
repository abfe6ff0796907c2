// The lemma that ties the leads to the rule for which doors count.
part of addressees

proof fn leads_are_what_counts(
  key: AddressKey,
  doors: [DoorId],
  leads: [Lead],
  here: [Lead],
  map: Hillside,
  census: Census,
) {
  require are_leads_of(leads, census)
  require every door: DoorId { doors.has(door) == could_mean(key, door, map) }
  require every lead: Lead { here.has(lead) == (leads.has(lead) and doors.has(lead.from)) }
  claim every name: NameKey, door: DoorId {
    counts(key, name, door, map, census)
      == any lead in here { lead.name == name and lead.to == door }
  }
}
