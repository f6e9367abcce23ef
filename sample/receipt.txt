Set           Hanami                 ¥6,000
left thumb    nude                   in set
left index    nude                   in set
left index    french                 in set
left middle   nude                   in set
left ring     桜                     in set
left ring     flower                 in set
left ring     pearl                    ¥150
left little   nude                   in set
right thumb   nude                   in set
right index   nude                   in set
right index   french                   ¥400
right middle  nude                   in set
right ring    桜                     in set
right ring    flower                 in set
right little  nude                   in set
left thumb    removal: our gel         ¥150
right thumb   removal: our gel         ¥150
left index    repair: crack            ¥500
right index   extension: sculpture   ¥1,200
Extra time    15 min                   ¥800
Artist        Aoi                      ¥500

Subtotal                             ¥9,850
Tax                                    ¥985
Total                               ¥10,835
Appointment                         120 min

This design under each set, before tax:
Trial      only for a first visit
One Color  at most 1 color
Office     not with flower
Hanami     ¥6,550
