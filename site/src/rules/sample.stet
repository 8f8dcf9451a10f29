// The region that a first visit shows. Its people and companies are made up.
import ./grid { East, North, Spot }
import ./region { Engineer, Id, Machine, Region, Relationship, Site, YearlyHours, Years }

const anke = 1
const jonas = 2
const miriam = 3
const emre = 4
const katrin = 5
const dieter = 6

pub fn sample_region() -> Region {
  engineers = [
    engineer(anke, "Anke Brandt", (44, 118), ["Lathe", "Mill", "Grinder", "Laser"], 1500),
    engineer(jonas, "Jonas Weber", (116, 98), ["Lathe", "Mill", "Laser", "Press"], 1500),
    engineer(miriam, "Miriam Vogt", (190, 126), ["Lathe", "Mill", "Grinder", "Laser"], 1500),
    engineer(emre, "Emre Yılmaz", (58, 44), ["Lathe", "Mill", "Grinder", "Press"], 1500),
    engineer(katrin, "Katrin Seidel", (140, 32), ["Lathe", "Mill", "Laser", "Press"], 1500),
    engineer(dieter, "Dieter Hofmann", (204, 58), ["Lathe", "Mill", "Grinder"], 1100),
  ]

  sites = [
    site(101, "Albrecht Drehteile", (127, 118), ["Lathe", "Mill"], 120, known_to(jonas, 8)),
    site(102, "Amann Hydraulik", (172, 44), ["Grinder"], 96, known_to(dieter, 2)),
    site(103, "Auer Getriebe", (96, 33), ["Mill", "Laser"], 96, known_to(katrin, 4)),
    site(104, "Bachmann Stanztechnik", (19, 30), ["Lathe", "Mill"], 72, known_to(emre, 3)),
    site(105, "Baier Formenbau", (138, 53), ["Mill"], 48, known_to(katrin, 1)),
    site(106, "Beck & Söhne", (143, 100), ["Lathe", "Mill"], 120, known_to(miriam, 19)),
    site(107, "Berger Armaturen", (98, 93), ["Lathe", "Grinder"], 96, known_to(anke, 8)),
    site(108, "Böhm Federn", (185, 50), ["Mill"], 48, known_to(dieter, 2)),
    site(109, "Dietz Zahnräder", (90, 79), ["Laser", "Press"], 60, known_to(jonas, 1)),
    site(110, "Dorn Pumpen", (31, 55), ["Mill", "Laser"], 192, known_to(anke, 2)),
    site(111, "Eberle Feinmechanik", (108, 11), ["Mill"], 144, known_to(katrin, 1)),
    site(112, "Eckert Achsen", (168, 102), ["Grinder"], 60, known_to(miriam, 2)),
    site(113, "Engel Blechbau", (123, 35), ["Press"], 60, known_to(katrin, 1)),
    site(114, "Falk Antriebe", (86, 16), ["Laser"], 168, known_to(katrin, 10)),
    site(115, "Fink Medizintechnik", (217, 101), ["Lathe"], 60, known_to(miriam, 8)),
    site(116, "Frey Landtechnik", (170, 145), ["Mill", "Laser"], 132, known_to(miriam, 19)),
    site(117, "Geiger Ventile", (71, 77), ["Lathe"], 132, known_to(emre, 2)),
    site(118, "Graf Kupplungen", (55, 28), ["Mill", "Laser"], 48, known_to(katrin, 2)),
    site(119, "Haas Wälzlager", (210, 40), ["Lathe", "Mill"], 72, known_to(dieter, 19)),
    site(120, "Hagen Metallbau", (107, 124), ["Mill"], 96, known_to(jonas, 12)),
    site(121, "Hartung Turbinen", (166, 76), ["Mill"], 96, known_to(dieter, 1)),
    site(122, "Heller Beschläge", (157, 89), ["Mill", "Laser"], 72, known_to(jonas, 1)),
    site(123, "Herzog Guss", (42, 82), ["Mill"], 144, known_to(anke, 7)),
    site(124, "Imhof Werkzeuge", (159, 111), ["Lathe", "Mill"], 144, known_to(miriam, 3)),
    site(125, "Jäger Spindeln", (76, 42), ["Mill"], 132, known_to(emre, 10)),
    site(126, "Kaiser Bremsen", (105, 145), ["Lathe"], 192, known_to(jonas, 2)),
    site(127, "Kern Präzision", (94, 107), ["Lathe", "Grinder"], 108, known_to(anke, 8)),
    site(128, "Kessler Kolben", (31, 25), ["Lathe", "Mill"], 192, known_to(emre, 8)),
    site(129, "Krämer Ketten", (66, 55), ["Lathe"], 144, known_to(emre, 6)),
    site(130, "Köhler Rohre", (184, 99), ["Mill"], 84, known_to(miriam, 3)),
    site(131, "Lang Fördertechnik", (65, 97), ["Mill"], 192, known_to(jonas, 12)),
    site(132, "Lenz Optik", (108, 109), ["Mill", "Laser"], 48, known_to(jonas, 2)),
    site(133, "Lindner Gehäuse", (229, 25), ["Lathe"], 132, known_to(dieter, 2)),
    site(134, "Maurer Schrauben", (195, 35), ["Laser"], 60, known_to(katrin, 6)),
    site(135, "Merz Apparatebau", (187, 24), ["Mill"], 48, known_to(dieter, 2)),
    site(136, "Nagel Walzen", (115, 60), ["Grinder"], 192, known_to(emre, 3)),
    site(137, "Neuhaus Motoren", (93, 122), ["Mill", "Laser"], 60, known_to(jonas, 3)),
    site(138, "Oswald Kräne", (19, 62), ["Lathe", "Mill"], 192, known_to(emre, 4)),
    site(139, "Pfeiffer Düsen", (102, 54), ["Lathe", "Mill"], 108, known_to(katrin, 1)),
    site(140, "Pohl Karosserie", (217, 71), ["Grinder"], 84, known_to(dieter, 2)),
    site(141, "Rauch Kessel", (147, 66), ["Lathe", "Mill"], 192, known_to(katrin, 6)),
    site(142, "Reuter Lüfter", (153, 130), ["Laser"], 96, known_to(miriam, 19)),
    site(143, "Riedel Profile", (80, 65), ["Mill"], 84, known_to(jonas, 10)),
    site(144, "Roth Aufzüge", (37, 15), ["Press"], 60, known_to(emre, 1)),
    site(145, "Sauer Zylinder", (108, 81), ["Mill"], 120, known_to(jonas, 8)),
    site(146, "Schenk Waagen", (16, 99), ["Mill"], 108, known_to(anke, 2)),
    site(147, "Schott Flansche", (67, 110), ["Laser", "Press"], 96, known_to(jonas, 2)),
    site(148, "Seitz Filter", (45, 139), ["Grinder"], 96, known_to(anke, 1)),
    site(149, "Stark Schmiede", (72, 11), ["Press"], 60, known_to(emre, 15)),
    site(150, "Thiel Gewinde", (17, 146), ["Mill"], 168, known_to(anke, 19)),
    site(151, "Ulrich Naben", (74, 23), ["Lathe"], 96, known_to(emre, 5)),
    site(152, "Vetter Wellen", (133, 84), ["Mill", "Laser"], 72, known_to(jonas, 1)),
    site(153, "Voss Dichtungen", (27, 72), ["Mill"], 108, known_to(emre, 2)),
    site(154, "Wendt Bahntechnik", (198, 148), ["Lathe", "Grinder"], 96, known_to(miriam, 1)),
    site(155, "Winter Kälte", (117, 137), ["Mill"], 96, known_to(jonas, 1)),
    site(156, "Wolf Messer", (187, 11), ["Lathe", "Mill"], 84, known_to(dieter, 2)),
    site(157, "Zeller Uhrwerke", (140, 130), ["Lathe", "Mill"], 132, known_to(jonas, 4)),
    site(158, "Ziegler Rollen", (122, 71), ["Mill"], 120, known_to(jonas, 8)),
    // Nobody is trained on all three of this new customer's machines.
    site(159, "Zorn Leichtbau", (152, 146), ["Grinder", "Laser", "Press"], 84, none),
  ]

  Region(engineers, sites) catch _ { panic("the sample is sound") }
}

fn engineer(
  id: Id,
  name: Str,
  home: (East, North),
  training: List<Machine>,
  capacity: YearlyHours,
) -> Engineer {
  Engineer {
    id,
    name,
    home: Spot { east: home.0, north: home.1 },
    training,
    capacity,
    color: u8(id - 1),
  }
}

fn site(
  id: Id,
  name: Str,
  spot: (East, North),
  machines: List<Machine>,
  visit_hours: YearlyHours,
  relationship: Relationship?,
) -> Site {
  Site { id, name, spot: Spot { east: spot.0, north: spot.1 }, machines, visit_hours, relationship }
}

fn known_to(engineer_id: Id, years: Years) -> Relationship { Relationship { engineer_id, years } }
