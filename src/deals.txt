g:1:3 z:4:1 c:1 d:1:3 r:1:1
d:1:4 r:2 c:2:1 m:1:1 g:1
d:1 c:3:1 r:1:1 f:1 g:1:3
g:1 m:1 z:1 r:1:1 f:1:3
f:1:3 z:3 r:2 c:1:1 d:1:3
d:1 c:3 z:1:1 f:1:3 g:1:4
c:4 m:2:1 r:1 d:1:4 g:1
z:2:1 r:1 d:1:5 c:3:1 g:1:3
f:1:3 z:4 c:1 g:1:1 d:1:4
z:3:1 c:1:1 f:1:3 d:1 g:1:4
d:1:5 m:1 g:1:3 z:2:1 c:3:1
d:1 c:3 g:1:4 f:1:3 z:2
r:2:1 f:1 d:1:3 g:1 c:2
f:1:3 r:1:2 d:1 c:3 m:1:1
m:1:1 c:2:1 d:1:5 z:2 f:1:3
g:1:3 c:2 m:2:1 z:2:1 d:1:4
r:1 d:1:5 z:1:1 g:1:3 c:3:1
d:1 f:1:3 r:2 z:2 g:1
c:3 d:1:4 g:1:3 r:1 z:1:1
m:2 z:2 r:1:1 d:1:4 f:1
m:1 g:1:4 f:1 r:1 c:4:1
z:4 d:1:5 c:1:1 g:1:3 m:2:1
g:1:3 m:1:1 z:1 c:4:1 d:1:5
g:1:4 f:1 r:2 c:3 m:1
c:2 r:2 m:1:1 f:1:3 d:1:1
c:1 g:1:3 d:1:4 f:1 z:2
f:1:3 c:3:1 z:2 g:1:3 r:2
f:1 g:1:3 d:1:4 c:2:1 z:2:1
z:2 g:1:4 c:1 f:1:3 r:1
c:3:1 m:1 g:1:4 z:2 f:1:3
g:2 c:1:1 r:1 f:1:3 m:1:2
z:2 r:2:1 f:1:3 c:4 d:1:4
d:1:2 f:1:3 g:1 z:1:1 r:1
c:3:1 z:4:1 f:1:3 d:1 g:1:4
z:3:1 m:2 r:1:2 d:1:4 f:1
r:1:1 f:1:3 g:1 d:1 z:2
f:1 d:1:3 g:1 z:2 m:1
g:1 z:1 d:1:3 c:4:1 f:1:3
c:4:1 d:1:4 z:1:1 r:1 g:1:3
d:1:4 c:1 f:1:3 m:1 z:3:1
f:1:3 m:1 g:1:1 c:4:1 r:1
d:1:4 c:3:1 g:1:3 z:4 r:1
f:1:3 c:3:1 r:2 z:2:1 d:1:5
m:1 f:2 c:2 r:1 g:1:3
d:1:3 z:1 c:3:1 f:1 g:1:3
m:1 c:1 d:1:3 g:1:4 z:3:1
z:4 c:3 g:1:3 f:1 d:1:4
g:1 d:1:4 m:1 r:1 c:1:1
g:1 d:1:3 m:1 r:2 z:2:1
m:1 c:2:1 d:1:1 g:1:3 r:1
c:3 f:1 z:1 d:1:4 g:1:3
m:1:1 d:1:3 g:1 r:1:1 z:4
c:4:1 f:1 g:1 d:1:3 r:1
z:1:1 g:1:3 m:2 c:2 f:1:3
f:1:3 z:2 g:1:3 d:1 c:3:1
d:1:5 c:4 m:2:1 z:2 f:1:3
z:3 c:2:1 d:1:4 m:1 f:1:3
z:2:1 f:1:3 d:1:4 m:2 c:3:1
f:2 z:3 r:2:1 d:1:3 m:1
f:1:3 r:1:2 g:1 z:3 m:1:1
m:1 c:1 r:2 d:1:4 f:1:2
c:1:1 d:1:3 r:1:1 g:1 m:2:1
d:1:4 r:1 m:1:2 c:1 f:1
z:3 r:1:2 d:1 f:1:1 g:1:4
f:2:1 g:1:3 r:1 m:1:1 c:2
z:2:1 d:1:4 c:2:1 g:1:3 f:1
z:4 c:1:1 g:1:4 f:1:3 r:1
c:4 z:1:1 g:1:4 r:2 f:1:3
m:1:1 d:1:3 f:2 z:2:1 g:1:1
d:1:3 g:1:1 c:2 r:1 f:1
d:1:3 c:2 g:1:3 f:2 z:1:1
z:1:1 m:1 r:2:1 f:1:3 d:1
f:1:3 c:1 z:4:1 d:1 g:1:3
c:2 d:1:1 f:1 g:1:3 m:1:1
r:2 f:1:1 m:1:2 d:1:1 g:1
c:3 f:1:1 r:2:1 d:1:3 m:2
c:3:1 g:1:1 m:1 f:1:3 d:1
z:3:1 d:1:3 g:1:3 m:2 c:2
r:2 c:2:1 f:1:3 z:3 d:1:4
f:1:3 r:2 z:2 c:3:1 g:1:4
d:1:4 f:1 m:1 z:4:1 r:1
c:3:1 m:1 d:1:4 z:1 f:1:3
c:2 d:1 g:1:3 f:1:3 z:4:1
d:1 g:1:3 m:1:1 f:2 z:3:1
d:1:4 m:2 c:4 f:1 r:1
g:1 c:4:1 r:1 d:1:3 f:1
g:1:4 z:4 c:3:1 d:1:3 m:1:1
f:1 c:4:1 r:1 g:1:2 d:1:3
z:2:1 f:1 g:1:3 d:1 m:1
r:2 d:1:1 c:3:1 m:1:1 f:1:3
g:1:3 r:2 c:1:1 m:2 d:1
d:1:4 f:1 g:1:2 m:1:1 c:2:1
d:1:5 m:1 z:1:1 c:1:1 f:1:3
g:1:3 d:1 c:1 f:1:3 z:2:1
g:1:3 r:2:1 c:1 d:1 m:1
z:2:1 d:1:4 f:1:3 c:3 m:2:1
c:4 f:1:3 z:1 r:2:1 d:1:4
m:1 z:1 c:4:1 f:1:3 d:1:5
z:2 m:2:1 g:1:3 f:1:3 c:2:1
m:1:1 f:1:3 r:1 c:2 g:1
c:4 f:1 m:1 r:1:1 g:1
d:1:1 r:2 m:1 f:1 g:1:2
f:1:1 z:1 d:1:4 c:4:1 r:1:2
z:3 r:1:2 g:1:4 c:2:1 d:1
c:3:1 f:1:2 g:1:1 m:2 d:1
z:3 c:2:1 d:1 f:1 g:1:4
r:1 g:1 f:2 z:3:1 d:1:2
m:1 r:1 f:2 z:2:1 g:1
d:1 g:1 f:2:1 z:2:1 m:1:1
d:1:4 g:1:2 c:1 z:4 f:1:1
r:2 m:1 f:2:1 c:1 g:1:1
f:2:1 z:1 d:1 r:2 m:1:2
d:1:1 m:2 r:2:2 z:2 f:1:1
d:1:1 f:1:2 g:1:2 r:2 z:3
d:1 f:1:2 m:2 g:1:3 z:3
d:1 r:2 f:1 g:1:2 c:3:1
f:1 g:1:4 z:1:1 r:1:2 c:3
g:1 r:1 d:1 m:2:1 f:1
g:1 m:1:1 d:1:2 c:3:1 f:1
z:4:1 d:1 f:1 g:1 r:1:1
g:1:3 r:1 f:1:2 c:3 d:1
d:1:4 g:1 r:1 c:1:1 z:1:1
r:1:2 c:4 g:1:4 z:4 d:1
g:1:1 d:1 f:1 m:2 c:3:1
r:1:1 f:1 d:1 z:3 g:1:2
f:2:1 m:2 r:1:2 g:1:2 z:2
f:1 c:1 d:1:4 m:1 z:4:1
r:1:2 z:3:1 m:2:1 d:1 f:1
m:1 g:1 z:3:1 d:1 f:1
r:2 g:1:2 d:1 c:1 f:2
c:2:1 m:2 d:1:4 r:1 f:1:2
g:1:1 z:4 c:1 r:1:2 d:1:4
c:1 r:2:2 g:1 z:2:1 d:1:4
g:1:4 z:1 f:1 d:1:2 c:1
d:1:2 r:1:1 g:1 m:2 f:1:1
r:2:1 m:2 d:1 z:1 f:1:1
z:2:1 f:1 c:4:1 d:1:4 r:1:2
z:4 c:2:1 d:1 r:1:2 g:1:4
c:3:1 m:1:2 f:1 z:2:1 g:1:4
c:1:1 m:1 d:1:4 z:2 g:1
c:3:1 m:1:2 d:1:5 f:1 z:1
m:2:1 z:3:1 g:1:1 f:1:1 d:1
m:2 d:1:2 f:1 c:2:1 g:1
c:3:1 m:1:2 g:1:1 r:1:1 f:1
d:1:4 z:3:1 m:2 f:2 c:1:1
z:3:1 m:2:1 g:1 f:1 d:1:1
m:2 g:1 c:1 f:1:2 d:1
g:1 r:1:1 d:1:4 c:1 m:2:1
m:2 g:1 r:1:2 z:2 d:1:2
g:1:4 d:1 z:3:1 c:2 f:2
z:3 g:1:4 f:1:1 d:1 c:3
z:3:1 g:1:1 d:1 m:1:1 f:1
d:1:4 c:2 f:1 g:1 z:2
c:4 z:2 f:1 r:2 d:1:4
m:2 g:1 f:1:2 z:1:1 d:1
d:1 g:1:4 f:1 z:4:1 c:3
r:1 d:1:4 z:1:1 m:2:1 f:1:1
d:1:4 m:1:1 z:1:1 f:1 c:1
g:1 d:1 c:3:1 f:1 m:1:2
c:3:1 f:1:2 r:2 g:1 d:1:3
c:3:1 d:1:4 r:2 g:2 z:2
g:1:1 d:1 r:1:1 f:2 c:2
g:1:1 d:1:4 f:1 c:1 z:2:1
m:1 f:2 z:2 d:1 r:1:1
g:1:4 m:1:1 f:1 r:1 c:1:1
c:2:1 r:2:1 d:1:4 g:1 z:2:1
c:2:1 r:1:2 g:1:4 d:1 z:2:1
m:2:2 d:1 c:1:1 z:2:1 g:1:4
f:2 c:4 m:1:2 r:1 g:1
r:1:1 d:1 z:2 g:1:4 c:2
g:1:4 m:1:2 c:1:1 z:2 f:1
f:1 r:1:1 m:1:2 c:3:1 g:1
m:1 d:1 c:2 g:1:4 z:4
f:1 z:2 m:1 d:1:4 c:2:1
c:1 f:1 z:2 r:1 g:1:4
c:3 r:1:2 m:1 g:1 f:1
r:1 m:1 f:2:1 z:3:1 d:1
z:3:1 m:1:2 r:2 d:1 f:1
f:1 r:1 d:1:4 c:2 m:1
f:1:1 z:3:1 c:1 d:1 g:1:4
d:1:4 r:1:1 m:1 g:1:2 z:3
g:1 m:2:1 d:1 f:1 z:1:1
d:1:4 z:3:1 c:2:1 g:1 m:2:1
z:2:1 r:1:2 f:1 m:2:1 d:1:1
g:1:4 d:1:1 c:1:1 z:1:1 f:2
m:2:1 d:1:4 c:4 g:1 z:2:1
r:2 d:1 c:1 g:1 f:1:1
g:2:1 r:2 z:3:1 d:1:4 c:1
d:1:4 c:3 m:2 g:1 f:1:1
c:2:1 d:1:4 z:4:1 f:1:1 r:1
d:1:1 z:3 g:1:4 c:2:1 r:2
f:1:2 z:2 c:4 d:1 g:1:4
z:2:1 d:1:4 r:2 g:2:1 c:1
f:2 z:1:1 g:1:2 r:1:2 d:1
m:1:2 c:1 f:2 g:1:3 r:2
m:1:2 z:4 g:1:4 c:2 f:1
g:1:4 c:4 d:1 r:1:1 z:1:1
d:1 c:3:1 f:1 r:1 g:1
d:1 g:1:4 r:1:2 z:3 c:4:1
f:1:2 z:4 g:1 r:1 d:1
f:1 r:1 m:2 c:3:1 d:1
d:1 f:1:1 r:2 z:2 m:2:1
f:1:2 g:1 m:1 r:2 c:3:1
m:2 z:3:1 g:1:2 f:1 d:1
g:1 r:2 c:3 f:1 d:1:2
d:1:1 f:1 g:1 c:4:1 z:3:1
c:3 f:2:1 d:1:1 g:1:1 r:1:1
r:2 m:2 d:1:1 g:1:1 c:2:1
r:2:2 f:1:1 z:1:1 c:3:1 d:1
d:1:3 f:1:1 g:1 r:2 c:1
r:1:2 g:1:1 m:1 z:4 f:1:1
c:1:1 d:1 r:2 f:1:3 m:2:2
m:1 r:1:2 z:3:1 f:2 d:1:2
c:3:1 f:1 d:1:2 g:1 m:1
g:1:1 d:1 m:2 z:1 r:2:1
c:4 m:2:2 d:1:1 g:1 z:1
m:2:2 z:1 c:2:1 g:2:1 d:1:2
f:1:1 r:1 z:1 m:2:2 d:1:2
r:2:2 d:1 z:3:1 g:2 c:1:1
z:3:1 c:2:1 g:1 f:2:2 d:1:3
g:1 f:1 d:1 z:3:1 c:4:1
g:1:1 r:1 d:1:1 c:3:1 f:1:3
d:1 g:2 c:1:1 r:2:2 z:2
g:1 c:1:1 m:2 d:1 z:1:1
r:1:1 g:2 c:2 z:3:1 d:1:1
z:2 c:4:1 d:1 g:1 m:1
g:1 z:3 f:2 d:1:2 c:3:1
f:1:3 z:1:1 g:2 c:1:1 d:1:2
g:1 c:4:1 z:1 d:1 m:1:1
z:2:1 d:2 g:1 m:1 c:3:1
f:1 z:3:1 r:1:1 g:1 d:1
d:1 g:1:1 f:2:1 z:1 c:3
z:4:1 c:3 d:1 g:1 f:1
z:4:1 f:1:2 d:1 g:1 c:2:1
g:1:2 f:1:1 z:1 d:1 c:4
z:3:1 m:1:2 d:1 g:1 c:3
z:3:1 g:2 d:1 r:1 c:1:1
m:2:1 g:1 z:2:1 d:1 c:4:1
f:2 d:1 m:1 r:1 c:3:1
z:4 r:2 c:1:1 d:1 g:1:1
d:1:3 z:2:1 r:2 g:1:1 m:2
r:1 m:2:2 c:2:1 f:1:3 d:1
f:1:2 g:1 z:4 c:3:1 d:1:2
c:2:1 g:2 r:2:2 d:1:2 z:1
g:1 d:1:1 c:4 z:3:1 r:1:1
f:2 z:4 g:1:2 c:2:1 d:1
f:1:2 z:4 d:1 c:1 g:1:2
z:3 m:2 g:1 d:1 c:3:1
d:1 m:1 z:2 f:2 g:1:1
d:1 g:1 r:1:2 c:4:1 z:2:1
d:1 r:2:1 z:2:1 m:2:1 f:1
c:4 d:1:1 g:1 r:2 z:2
r:2 d:1 g:1 f:1:3 c:1
c:2:1 g:1:3 f:1 d:1:1 z:3:1
c:4 d:1 g:1:1 z:2 f:1:3
f:2 d:1 g:1:1 z:1:1 c:2:1
r:1 f:1:1 m:1:1 c:3 g:1
c:1 g:1 m:2 r:2 d:1:2
d:1 g:1:1 m:2 c:2 z:3
d:1 c:3:1 g:1 z:3 m:2
g:1:2 f:1:2 z:3 d:1:1 c:3:1
z:1 g:1 c:2:1 d:1 r:2
d:1 g:1 f:2 c:2 z:2
r:1:2 f:1 d:1 z:4 m:1:1
c:2:1 m:1:1 f:2 g:1 r:1
r:1:2 d:1 z:3 g:1:1 c:4
f:2 d:1 m:1:2 c:1 r:1:1
z:3:1 r:2 g:1:1 d:1 c:1:1
g:1 d:1 z:2:1 f:2 c:4:1
g:1 r:2 m:2:1 c:1 d:1:2
d:1 c:3:1 z:1 m:2:2 g:1:1
m:2:1 g:1:2 d:1 r:2 c:2
g:1 d:1 c:1:1 z:3:1 m:2
g:1 m:2 r:2 c:2:1 d:1:1
d:1 c:1 g:1 m:1:1 z:4:1
m:1 f:1 r:1 d:1:1 c:4
g:1:1 d:1:1 m:2:1 c:1:1 f:1
d:1 m:2 c:2 r:1:1 f:1:1
c:3 r:2:2 d:1 g:1 z:1:1
m:1:1 f:1 r:2 d:1:3 c:3:1
r:1:1 g:1 c:1 m:2 d:1
z:4:1 g:1 c:3:1 d:1 r:1:1
c:1 f:2 g:1 d:1 z:1
m:2 f:1 c:3:1 g:1:2 d:1:2
z:1:1 f:2 d:1 g:1 c:1:1
m:1:2 r:2:1 c:3:1 f:1 d:1
f:1 c:4 r:1 m:1:2 d:1:2
m:1:1 f:1 d:1:1 z:4 r:1
g:1:2 z:1 f:2 d:1 c:1:1
m:2:1 z:3:1 c:1 g:1 d:1
g:1:2 d:1 c:3 f:1:3 z:4
m:2 z:2 r:2 g:1:2 d:1
f:1 d:1:2 r:2 c:2 g:1:3
m:1 z:1:1 g:1 d:1 r:2:2
d:1:1 m:2:1 g:1 z:3 c:1
c:3:1 g:1 f:1:2 z:1:1 r:2:2
c:4 f:1:2 z:2 d:1:3 g:1
m:2:1 d:1 f:1:1 g:1 z:1
c:1:1 r:2:1 d:1 m:2:2 f:1:3
c:3 d:1 m:1 f:1 r:2
c:4 g:1:3 r:2 z:1 d:1
m:1:2 d:1:1 f:1 c:4:1 r:1
c:2 m:2 r:1:1 d:1 f:1:3
c:3 d:1:3 g:1 m:1 z:4:1
c:3:1 f:1 m:2:2 d:1 z:3:1
z:1:1 d:1 f:1 r:2:2 c:1:1
d:1:3 g:2:1 m:2 c:3 z:2
z:2:1 f:2 d:1:3 g:1 c:3:1
d:1:1 c:4 g:1:3 r:1:2 z:3:1
c:2 z:4 d:1 f:1 m:1:2
z:2 m:1 d:1:2 r:1 f:2
z:3:1 g:1:1 c:3 f:1 r:1:1
g:1 c:3:1 z:2:1 f:1 d:1:3
f:1 z:4 m:1 r:1 d:1
r:2 f:1 d:1 c:1 m:1:1
d:1:3 z:2 g:2:1 c:1 m:2:1
m:1 z:1:1 g:2 d:1:3 c:4
d:1 c:4 r:2:1 z:1 g:1:3
m:2 c:2 r:2:1 f:1 d:1:2
f:1:1 m:1 d:1 r:2 z:3
r:2:2 c:4 f:1:1 m:1 d:1:3
g:1:3 z:1 m:2 r:1 d:1
c:3 d:1 m:2:2 g:1:3 z:3
z:3:1 f:2 d:1 g:1:3 c:3:1
r:2 f:1:3 c:2:1 d:1 z:4:1
g:1:3 d:1:1 z:1 f:1 c:4
m:2 z:2 d:1:2 f:1 r:2
z:2:1 r:1 f:1 c:2:1 g:2
f:1 m:1:1 c:1:1 g:2 z:1
r:1:2 c:1 f:2 m:1 g:1:3
g:1 d:1:2 f:2 c:1 z:2
d:1:1 f:1:3 m:1:1 z:4 c:3:1
f:1:3 d:1 m:1 c:4:1 z:3:1
f:2:1 z:4 m:1:1 d:1 r:1:1
c:4 z:1:1 g:1:3 d:1 r:2
d:1 z:4 m:1:1 c:2:1 f:1:3
z:1:1 g:2 d:1:3 c:1 r:1
g:1:3 m:2 c:2 d:1:1 z:4
r:2 c:1:1 d:1 z:4:1 f:1:3
z:3 r:2:1 c:3:1 f:1 d:1
d:1 g:1:3 z:1:1 r:2 m:1
z:3 g:1:2 d:1 r:1 c:4:1
g:1 d:1:3 f:2:1 z:3 c:1:1
f:1 m:2 r:1:1 c:1:1 d:1
f:2 c:1 g:1:1 d:1:2 z:1
m:1:2 f:1:3 z:3 r:2:1 d:1
r:2:1 f:1:1 z:3:1 c:3:1 g:2
m:2 d:1:1 z:1 c:2:1 g:1
m:1 d:1 r:1:2 f:2 z:3
d:1:2 z:3:1 r:2:1 g:1:2 c:2
f:2 c:4:1 z:1:1 d:1:2 g:1:3
c:1:1 z:4:1 d:1 f:1:1 m:1
m:2 d:1 c:1 z:2 g:1:1
z:1:1 f:1:3 m:2:2 d:1 c:1:1
c:2:1 r:2:1 z:2:1 g:2 d:1:3
g:1:3 r:1:2 c:4 f:1 m:1
c:2:1 g:2 m:1 z:1:1 f:1:2
z:1 m:2:2 f:1:1 d:1 c:3
f:2 g:1 d:1:3 z:3 c:1
r:1 g:1:1 m:1 f:2 c:2
g:1:1 m:1:2 f:1 z:4 r:1
f:2 z:2 r:1 d:1 m:1
g:1 d:1 c:4 z:1:1 r:1:1
m:1 d:1 r:1 z:4 f:1:1
r:2 m:2 f:1 d:1:1 c:1
m:2:2 g:2 c:1:1 f:1:2 z:2:1
f:1:3 d:1 z:4 r:1 c:3
g:2:1 z:1:1 r:1:1 f:1 c:2
f:2 d:1:3 g:1:1 z:2 c:4:1
m:2 z:4 d:1 c:1:1 f:1:3
z:4 d:1 g:1:3 c:1:1 m:2
z:2:1 m:2 d:1:1 g:1 c:2
f:1 d:1 g:1:1 z:3:1 r:2
d:1 c:1:1 m:1:2 g:1:3 z:4:1
c:4 z:2:1 d:1 g:1:3 f:1:1
g:2:1 c:1 r:2 d:1:3 z:1
f:2 r:1 d:1:1 m:1 c:2
c:1:1 r:2:1 d:1 g:1 z:2:1
c:3:1 m:2:2 f:1:3 z:3:1 d:1
g:1:2 m:2 c:4 z:2 d:1:1
d:1 m:2:1 c:2 z:3:1 f:1:2
r:2 d:1:2 m:2 g:1:3 c:2:1
f:1:1 c:4:1 r:1 m:1:1 d:1
z:2 m:2:1 f:1:1 g:1 d:1
d:1:2 c:3 r:2:1 g:1 z:2:1
z:3 d:1:1 r:1:1 f:1:3 c:4:1
z:1:1 d:1:1 g:1 f:1 r:2:1
r:1:1 m:1 d:1:1 f:1 z:4:1
d:1 r:2 z:3 c:2:1 f:1:2
m:1 g:1:2 r:1 f:1 c:4:1
g:1 r:1 d:1:3 z:1 m:2
r:1 c:3:1 g:1:2 z:4 d:1:1
z:3:1 g:1:3 c:4 r:1 d:1
m:1:1 d:1 r:1 c:3:1 f:2
z:3 c:2 d:1 f:1 m:2:2
r:2 m:2 z:2 g:1:3 d:1
d:1 f:1:2 z:3 c:3 r:1:2
c:2 g:2 m:2 z:2 f:1:2
d:1 z:1:1 c:3 g:1 m:2
z:2 g:1:1 m:2 c:1 d:1:2
m:1:2 f:1 z:3 c:2:1 g:2
f:2 z:1 d:1 g:1:3 c:2
z:2 r:2:1 g:2:1 d:1:4 c:2:1
f:1:3 m:2:1 c:1 g:2:1 z:2
m:2 z:2 r:1:1 d:1 f:1
f:1 m:2 c:4 z:2:1 d:1
f:1 c:2 z:4:1 r:1:1 d:1
g:2 r:1:1 c:1 z:3 f:1:1
r:2:1 d:1 z:3 c:3:1 f:1
g:2:1 d:1:3 r:2 c:3 z:3
c:4:1 d:1:3 g:1:1 z:1 f:2
f:1 c:1:1 g:2 m:2:2 z:3
m:1:2 z:1 c:3 g:2:1 f:1
d:1:4 z:3 m:2 c:1:1 g:2
r:1 g:2:1 d:1:4 c:3 z:1:1
f:1 g:2:2 z:2:1 c:2:1 r:2
r:2 m:1:2 c:3 f:1 d:1:2
c:3:1 r:2:1 z:1:1 d:1 g:1
m:2 c:1:1 d:1:3 z:3 g:2
c:2:1 z:3 m:1:1 g:2 d:1:4
m:1 d:1 f:1 c:2 z:4
z:4 f:1:3 d:1 c:1:1 m:2
g:1 d:1 c:1:1 z:4 m:1:1
z:1:1 f:1 g:2 c:1 m:1:1
r:1 f:2 d:1:2 z:4:1 c:2
g:1:2 z:1 c:1 r:2 d:1:1
c:1:1 r:2 z:3:1 d:1 g:1
f:1:3 m:1:2 c:3 g:2 z:3
z:3:1 f:1 r:2 d:1 c:3
c:4 d:1:1 m:1:2 f:1 z:2
m:1 c:4:1 z:4:1 g:1:4 d:1:1
d:1:3 f:1:1 m:2:1 r:1 c:1:1
r:2:1 f:1 z:4 c:2 d:1:1
d:1:3 r:2 g:2:1 z:3 c:2:1
f:1:3 r:1 c:1:1 g:2 z:2:1
m:1:1 z:1 d:1:3 c:2:1 g:2:1
z:3 r:2 c:2 d:1 g:1:2
r:2 d:1 g:1:2 z:2:1 c:3
f:1:3 c:2 z:3:1 g:2:1 m:2
r:2:1 d:1 f:1:3 z:4 c:1:1
z:2 c:1:1 r:2 d:1:3 g:2
c:3 z:3 d:1:3 r:2 g:2
g:2 z:2:1 m:2:1 f:1:3 c:2:1
g:2 m:1 c:3 z:2:1 f:1:1
z:4:1 r:2:1 f:1:2 d:1 c:1:1
r:1 d:1:3 z:3:1 c:4 g:2
z:3 d:1:1 g:1:3 c:1:1 f:2:1
z:2:1 g:2 c:2:1 f:1:3 r:2:2
c:1 r:2:1 f:1 m:2:2 d:1:3
d:1:2 f:1 m:2 c:1 r:2
d:1 c:1:1 r:2 f:1:1 m:1:2
z:1 m:2 f:1 g:2 c:2:1
g:2 r:1 z:3:1 c:3:1 f:1
c:3 f:1:3 m:1:1 z:2:1 g:2:1
f:2 c:4 d:1:3 g:1 z:2:1
z:2:1 m:2 c:1:1 d:1:4 g:2
g:2 z:4:1 c:1:1 d:1:3 m:2
c:3 g:2 m:1:1 z:2 d:1:3
z:2:1 c:4:1 g:2:1 f:1:3 m:1
d:1:3 c:1 g:2 z:3:1 m:2
c:1 f:1:1 g:2 m:2:1 z:2
z:3 g:2 c:1 m:1 f:1:3
m:2 r:1 d:1 z:1 f:1
c:2:1 z:4:1 d:1 r:1:2 f:1
m:2:1 d:1:3 r:2:2 c:2 f:1
d:1:3 c:1 g:2:1 m:1:1 z:3
d:1:3 m:2 z:2:1 c:4 g:2:1
c:4:1 g:2 m:1 d:1:3 z:2:1
c:2 f:1:3 z:2 g:2 m:1
z:2:1 m:2 d:1:3 c:1 g:2
d:1 g:1:3 r:1:1 z:4:1 c:1:1
f:1 d:1 z:2 c:4 r:2:1
m:1 c:2 d:1:3 z:3:1 g:2:1
m:1 z:4:1 c:1 f:1:3 d:1
c:2 z:4 g:2 r:1 d:1:3
m:1 c:1:1 z:4:1 d:1:2 g:1:3
c:1 f:1 m:2:1 d:1 z:3:1
z:2:1 f:1:1 c:1:1 r:2:2 g:2
d:1:3 r:1 c:3:1 g:2 z:1:1
z:4 f:1:3 r:2 c:1:1 g:2
c:2:1 r:1:2 g:2 f:1:1 z:2:1
c:2 r:1:2 d:1:3 z:3 g:2
d:1 f:1:2 r:1:1 z:4 c:2:1
g:2:1 r:1 f:1:3 z:2:1 c:1
g:1:3 z:2:1 c:2:1 d:1 r:2:2
f:1 g:2:1 c:1 z:1 r:2
c:1:1 g:2 z:1:1 d:1:3 r:2
c:2:1 z:4 g:2:1 f:1:3 r:2
d:1:1 c:3 z:4:1 f:1:1 m:1:2
m:2 d:1 f:1 z:4:1 c:1:1
c:4 z:1 d:1 f:1 r:2:1
z:2:1 f:1:1 r:1 c:1:1 g:2
r:1:1 m:2 f:1 c:1 d:1
c:4 z:2 d:1 g:1:3 m:1
g:2:1 c:2 z:1 r:2:1 d:1:3
d:1:3 z:1 g:2 c:3 r:1:1
f:1 r:1 d:1:1 c:3:1 z:4
g:2 d:1:4 z:1 r:1 c:2:1
c:4 f:1 r:1 d:1 z:2:1
z:2:1 r:1 d:1 f:1 m:2:1
