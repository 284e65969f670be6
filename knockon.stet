// Pushes delays through a railway timetable.

pub module

import ./src/itineraries
import ./src/network
import ./src/times
import ./src/timetable as timetables

pub type Timetable = timetables.Timetable
pub type ScheduledTime = timetables.ScheduledTime
pub type Seconds = timetables.Seconds
pub type EventId = timetables.EventId
pub type Event = timetables.Event
pub type EventKind = timetables.EventKind
pub type LinkId = timetables.LinkId
pub type Link = timetables.Link
pub type LinkKind = timetables.LinkKind
pub type Transfer = timetables.Transfer
pub type JourneyId = timetables.JourneyId
pub type Journey = timetables.Journey
pub type Invalid = timetables.Invalid

pub type Network = network.Network
pub type Change = network.Change
pub type Update = network.Update
pub type Move = times.Move
pub type Step = network.Step
pub type Itinerary = itineraries.Itinerary
pub type Changeover = itineraries.Changeover
pub type Score = network.Score
pub type Deadlock = network.Deadlock
pub type Wait = network.Wait
