# Plant compound fragment search

A server that searches a collection of plant compounds for molecular fragments. So far, clients can
only add, get and remove compounds, with a line such as `ADD C,C,O/0-1,1-2 ethyl alcohol`.
