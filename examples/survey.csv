language,age,form,income
English,40-64,online,mid
Spanish,18-39,online,mid
English,40-64,paper,mid
English,,online,mid
English,18-39,online,low
English,18-39,online,top
English,40-64,online,mid
English,,online,mid
English,18-39,online,mid
English,65+,paper,top
English,18-39,online,top
English,18-39,online,low
English,40-64,online,low
English,18-39,paper,low
English,40-64,paper,low
Spanish,18-39,online,low
Polish,65+,paper,low
English,65+,paper,
Polish,18-39,online,mid
English,18-39,paper,low
Spanish,18-39,online,mid
Spanish,65+,paper,
Polish,65+,paper,
Spanish,65+,paper,top
Spanish,18-39,paper,
Polish,18-39,online,top
Spanish,18-39,online,low
English,40-64,online,low
Polish,18-39,paper,mid
English,18-39,online,low
English,65+,online,mid
Spanish,18-39,paper,
Polish,40-64,online,
Spanish,40-64,online,top
English,40-64,online,mid
Spanish,65+,online,mid
Polish,65+,paper,top
Spanish,40-64,online,mid
English,40-64,online,mid
English,65+,paper,top
English,65+,paper,mid
English,65+,paper,top
English,18-39,online,low
English,65+,paper,top
English,40-64,paper,top
Polish,65+,paper,mid
English,40-64,online,mid
Polish,18-39,paper,low
English,40-64,online,mid
Spanish,,paper,
English,65+,paper,mid
English,65+,paper,
English,18-39,online,low
English,40-64,online,mid
Spanish,65+,online,mid
English,18-39,online,low
English,40-64,online,mid
Spanish,18-39,online,low
Polish,40-64,paper,mid
Polish,18-39,online,mid
Polish,40-64,online,mid
Spanish,40-64,online,top
Polish,65+,paper,mid
Polish,65+,paper,
English,40-64,online,low
Spanish,18-39,online,mid
Spanish,18-39,paper,mid
Spanish,40-64,online,top
English,18-39,online,mid
Spanish,40-64,online,mid
English,65+,online,top
Polish,40-64,online,mid
English,40-64,paper,mid
English,65+,paper,mid
English,40-64,online,top
English,40-64,paper,top
Polish,40-64,paper,mid
Polish,18-39,online,
English,18-39,online,mid
Spanish,18-39,online,mid
English,18-39,online,mid
English,40-64,paper,mid
Spanish,40-64,online,top
English,65+,online,mid
English,65+,paper,top
English,18-39,online,low
Spanish,18-39,online,mid
Spanish,18-39,online,top
Polish,18-39,online,mid
Spanish,18-39,paper,
English,40-64,online,low
English,18-39,online,top
English,18-39,online,mid
English,40-64,online,mid
English,65+,online,mid
Spanish,18-39,online,mid
English,65+,online,top
Spanish,18-39,online,top
Spanish,18-39,online,mid
Spanish,18-39,online,mid
Spanish,40-64,online,low
English,40-64,paper,mid
Spanish,18-39,online,mid
Spanish,40-64,online,top
Spanish,40-64,online,low
Spanish,40-64,paper,
English,18-39,online,low
Polish,40-64,online,mid
Polish,40-64,online,
Spanish,40-64,paper,low
English,18-39,online,low
Polish,40-64,online,mid
English,40-64,online,mid
English,18-39,online,low
Spanish,18-39,online,low
Polish,65+,paper,mid
English,,paper,top
Spanish,40-64,online,mid
English,40-64,online,low
English,18-39,online,mid
English,40-64,online,mid
Polish,65+,online,low
Polish,40-64,online,low
Spanish,40-64,online,mid
English,18-39,online,top
English,18-39,online,mid
English,40-64,paper,
Spanish,40-64,online,mid
English,40-64,online,low
English,65+,paper,low
English,18-39,online,mid
Polish,18-39,online,top
English,40-64,paper,low
English,40-64,online,low
Spanish,18-39,online,low
English,65+,online,low
English,65+,paper,
Spanish,40-64,online,top
English,65+,paper,
English,65+,online,mid
English,40-64,online,low
Spanish,65+,paper,mid
English,65+,online,low
English,40-64,online,mid
Spanish,18-39,online,low
English,65+,online,
Spanish,18-39,online,low
English,65+,paper,mid
English,65+,paper,mid
Spanish,40-64,online,top
Spanish,65+,online,top
Polish,40-64,online,top
English,40-64,paper,top
English,18-39,online,low
Polish,18-39,online,mid
Spanish,18-39,paper,mid
Polish,18-39,paper,low
English,65+,paper,
English,18-39,online,mid
English,65+,paper,
Polish,65+,paper,top
English,18-39,paper,top
English,40-64,online,top
Spanish,18-39,paper,mid
Spanish,40-64,online,low
English,18-39,online,mid
Polish,18-39,online,mid
English,65+,online,low
English,65+,paper,mid
Polish,40-64,online,mid
English,65+,paper,low
English,40-64,paper,mid
English,18-39,online,mid
English,65+,paper,
English,65+,online,low
English,65+,paper,mid
English,,online,mid
English,40-64,online,mid
English,40-64,paper,mid
English,65+,paper,mid
Spanish,18-39,paper,
Spanish,40-64,paper,
Spanish,40-64,paper,
English,18-39,online,top
English,40-64,online,top
English,40-64,online,
English,65+,online,mid
Spanish,18-39,online,mid
English,40-64,online,top
Spanish,18-39,online,mid
English,40-64,paper,top
English,65+,online,top
Spanish,18-39,paper,
Spanish,40-64,paper,mid
English,18-39,online,top
English,40-64,online,top
Polish,65+,paper,
Spanish,18-39,online,mid
Spanish,18-39,online,low
English,,online,mid
Spanish,40-64,online,top
English,18-39,online,mid
Spanish,18-39,online,mid
English,40-64,paper,low
Polish,40-64,online,mid
Spanish,40-64,online,top
Spanish,65+,paper,
Spanish,65+,paper,
English,65+,paper,
Spanish,65+,online,mid
English,40-64,paper,
English,40-64,online,
Spanish,40-64,paper,
English,18-39,paper,top
Spanish,65+,paper,low
Spanish,40-64,online,
Spanish,18-39,online,low
English,18-39,online,top
Spanish,18-39,online,low
English,65+,paper,top
Polish,40-64,paper,top
Polish,18-39,online,mid
English,65+,online,mid
English,65+,paper,
Spanish,18-39,online,mid
English,65+,online,low
English,40-64,online,low
English,40-64,online,mid
Polish,40-64,paper,top
Spanish,18-39,online,top
English,40-64,online,
Spanish,18-39,online,low
English,65+,paper,
English,18-39,online,low
English,65+,paper,mid
English,40-64,online,mid
Spanish,40-64,online,mid
English,65+,paper,low
Spanish,18-39,online,mid
Spanish,18-39,online,mid
English,18-39,online,mid
Polish,18-39,paper,
English,40-64,online,mid
English,65+,paper,mid
English,18-39,online,mid
Spanish,40-64,paper,low
Spanish,18-39,online,mid
Spanish,65+,paper,
English,18-39,online,mid
Spanish,,paper,mid
English,18-39,online,mid
English,40-64,paper,
Polish,40-64,online,low
English,18-39,online,mid
English,,paper,
English,40-64,paper,mid
Polish,40-64,online,mid
Spanish,18-39,online,mid
English,40-64,paper,low
English,40-64,online,mid
Polish,18-39,online,mid
English,18-39,paper,low
English,65+,online,mid
English,65+,paper,mid
Polish,18-39,online,low
Polish,18-39,online,low
English,18-39,paper,
Spanish,18-39,online,mid
English,65+,paper,mid
English,18-39,online,mid
English,65+,paper,
English,18-39,paper,
Spanish,40-64,online,low
Spanish,65+,paper,mid
Polish,65+,paper,low
English,40-64,paper,mid
English,18-39,paper,mid
English,40-64,paper,
English,40-64,paper,mid
English,65+,paper,
English,18-39,online,mid
Spanish,40-64,paper,
English,40-64,online,low
Spanish,18-39,online,top
English,40-64,online,mid
Spanish,18-39,online,top
Polish,18-39,online,
English,40-64,paper,top
English,18-39,online,low
English,40-64,online,mid
Spanish,40-64,online,top
Polish,18-39,online,mid
Spanish,40-64,online,top
English,40-64,online,mid
English,65+,paper,
English,40-64,paper,low
English,18-39,paper,low
English,65+,paper,
Polish,65+,paper,
English,65+,paper,low
Spanish,18-39,online,top
Spanish,40-64,online,mid
Spanish,65+,paper,
Spanish,18-39,online,
Spanish,65+,online,mid
English,40-64,online,top
English,65+,paper,
English,65+,online,mid
English,40-64,online,mid
Spanish,65+,paper,
Spanish,40-64,online,mid
English,65+,paper,
English,65+,paper,low
English,18-39,online,mid
English,18-39,online,low
English,18-39,online,low
English,40-64,online,top
English,40-64,online,low
English,40-64,online,top
Polish,65+,paper,mid
English,18-39,paper,
English,40-64,online,mid
English,18-39,online,
English,65+,online,mid
Spanish,65+,online,low
Polish,40-64,online,top
English,40-64,paper,mid
Spanish,65+,paper,
English,18-39,online,low
English,65+,paper,mid
Spanish,18-39,paper,
English,40-64,paper,mid
English,40-64,online,top
English,65+,paper,mid
Polish,18-39,online,low
English,65+,online,low
English,,paper,mid
Spanish,18-39,online,top
Spanish,40-64,online,top
Spanish,40-64,online,mid
English,40-64,online,low
Spanish,40-64,online,top
English,40-64,online,mid
Spanish,,paper,low
Polish,40-64,paper,mid
Polish,65+,online,top
English,65+,online,top
English,40-64,online,low
Spanish,18-39,online,mid
English,65+,online,mid
Polish,40-64,paper,low
English,40-64,online,low
English,40-64,online,top
English,,paper,top
Spanish,18-39,online,low
English,40-64,online,mid
Spanish,18-39,paper,mid
English,18-39,online,mid
English,,paper,mid
English,40-64,paper,mid
Spanish,18-39,online,top
English,65+,paper,low
Polish,18-39,online,mid
Polish,18-39,online,mid
English,40-64,paper,top
English,65+,paper,
English,18-39,online,mid
English,65+,online,mid
English,65+,paper,
English,65+,paper,
Polish,65+,paper,mid
English,40-64,paper,mid
Polish,65+,online,top
Spanish,40-64,online,
English,40-64,online,top
English,40-64,paper,mid
English,18-39,online,mid
English,65+,online,low
English,18-39,online,top
English,40-64,online,low
Spanish,18-39,online,mid
English,18-39,online,mid
English,40-64,paper,mid
English,40-64,online,top
English,,paper,mid
Polish,65+,paper,
English,65+,online,low
English,18-39,paper,top
Spanish,65+,paper,
English,18-39,paper,mid
English,40-64,online,mid
English,65+,paper,
Spanish,18-39,online,mid
English,40-64,online,
Spanish,18-39,online,mid
English,18-39,online,mid
English,65+,paper,
English,65+,paper,top
English,40-64,online,mid
Spanish,18-39,online,mid
English,18-39,online,mid
English,65+,paper,
Spanish,18-39,online,mid
English,65+,online,low
Spanish,18-39,online,top
Spanish,18-39,online,mid
English,65+,paper,top
Polish,18-39,online,mid
English,40-64,online,mid
Spanish,18-39,paper,mid
English,18-39,paper,top
Spanish,65+,paper,
English,65+,paper,mid
English,40-64,online,top
English,65+,paper,low
Spanish,18-39,online,mid
English,40-64,online,mid
Spanish,65+,paper,
English,,paper,low
English,65+,paper,
English,65+,paper,mid
Spanish,40-64,online,mid
English,18-39,online,mid
Spanish,18-39,online,mid
English,18-39,online,top
English,65+,paper,
English,40-64,paper,mid
Polish,65+,online,top
Spanish,18-39,online,low
English,18-39,online,low
English,18-39,online,low
English,40-64,online,top
Spanish,40-64,online,mid
Spanish,65+,online,low
Polish,18-39,online,mid
English,65+,online,mid
English,18-39,online,top
Spanish,18-39,online,mid
English,,paper,low
Spanish,18-39,paper,top
Spanish,65+,online,low
English,18-39,online,mid
English,65+,paper,low
English,40-64,online,low
English,40-64,online,top
Polish,65+,online,low
English,40-64,online,mid
Polish,18-39,online,low
English,65+,online,
English,65+,online,mid
Spanish,65+,paper,
Spanish,65+,online,mid
English,18-39,online,mid
English,40-64,online,low
Polish,18-39,paper,mid
Spanish,18-39,online,low
English,18-39,online,low
English,40-64,online,mid
English,18-39,online,low
English,,paper,top
Polish,18-39,paper,mid
English,65+,paper,
Spanish,40-64,online,low
English,40-64,paper,low
English,65+,online,mid
Polish,18-39,online,low
English,65+,online,top
English,40-64,paper,top
English,18-39,online,mid
English,18-39,online,mid
Spanish,40-64,online,
English,18-39,online,top
English,18-39,online,low
Spanish,65+,paper,
Spanish,40-64,paper,top
English,65+,paper,
English,18-39,online,low
English,65+,paper,mid
English,18-39,online,low
Spanish,18-39,online,mid
English,65+,paper,
English,40-64,paper,low
Polish,65+,online,mid
Polish,18-39,online,low
Spanish,18-39,online,low
Spanish,18-39,online,top
English,40-64,paper,low
Spanish,40-64,online,
English,40-64,online,low
English,18-39,online,top
Spanish,18-39,online,mid
English,65+,paper,low
Spanish,40-64,paper,
English,65+,online,top
Spanish,65+,online,top
English,65+,paper,
Polish,18-39,online,mid
Spanish,65+,online,low
Spanish,18-39,online,mid
English,65+,online,mid
English,65+,paper,mid
Spanish,65+,paper,mid
English,40-64,online,
English,65+,paper,mid
Spanish,40-64,paper,
English,40-64,online,mid
Polish,65+,paper,mid
Polish,40-64,paper,mid
English,18-39,online,mid
Spanish,18-39,online,low
English,18-39,paper,mid
Polish,40-64,online,low
English,65+,paper,mid
Spanish,40-64,online,top
English,40-64,online,low
Spanish,18-39,paper,low
Spanish,40-64,paper,mid
Spanish,40-64,online,mid
Polish,65+,paper,
English,65+,paper,
English,40-64,online,mid
Spanish,40-64,paper,low
English,40-64,paper,
English,40-64,paper,top
English,40-64,paper,low
English,18-39,online,mid
English,65+,paper,mid
English,40-64,online,mid
Spanish,18-39,online,mid
English,65+,paper,
Polish,65+,online,mid
Spanish,18-39,online,mid
Spanish,18-39,online,mid
English,,paper,low
English,65+,paper,low
English,,paper,low
Spanish,65+,online,mid
Spanish,40-64,online,low
Spanish,40-64,online,low
Spanish,18-39,online,low
Spanish,40-64,online,mid
Polish,40-64,paper,mid
English,40-64,online,top
Spanish,65+,paper,low
English,65+,online,mid
English,40-64,online,
English,40-64,paper,top
Polish,18-39,online,low
Spanish,40-64,paper,mid
English,65+,online,mid
Spanish,18-39,online,mid
English,40-64,online,mid
Polish,18-39,online,low
Polish,18-39,online,top
Polish,40-64,paper,mid
English,65+,online,mid
English,65+,paper,low
Spanish,40-64,online,
English,40-64,online,top
English,18-39,paper,low
English,40-64,online,mid
English,40-64,online,low
English,18-39,paper,mid
English,18-39,online,mid
English,65+,online,mid
Spanish,40-64,online,mid
English,40-64,online,top
English,18-39,online,
Spanish,40-64,paper,
Polish,65+,online,mid
English,40-64,online,top
Polish,65+,paper,
Polish,40-64,online,top
English,,paper,low
English,40-64,online,mid
Polish,40-64,online,mid
English,40-64,online,low
English,40-64,paper,mid
English,18-39,online,low
Spanish,18-39,online,low
Spanish,18-39,online,mid
English,18-39,online,low
English,18-39,online,mid
English,65+,paper,mid
Polish,18-39,online,top
English,65+,paper,top
English,18-39,online,low
English,18-39,online,mid
Polish,40-64,online,mid
English,18-39,online,mid
English,18-39,online,mid
English,40-64,online,mid
English,65+,paper,
English,65+,paper,low
English,40-64,online,mid
Spanish,40-64,paper,low
English,18-39,paper,mid
English,18-39,online,top
English,18-39,online,low
English,40-64,paper,
English,40-64,paper,mid
English,40-64,paper,low
English,18-39,online,mid
English,65+,paper,
Spanish,18-39,online,low
English,18-39,online,mid
Polish,18-39,online,mid
English,,online,mid
Spanish,65+,online,top
Polish,65+,paper,low
English,40-64,paper,low
Spanish,18-39,online,low
English,65+,online,mid
Spanish,18-39,online,mid
English,18-39,paper,
English,18-39,online,low
Spanish,18-39,online,top
Polish,40-64,paper,mid
Spanish,40-64,online,mid
Polish,18-39,online,low
English,18-39,online,mid
Polish,18-39,paper,
English,65+,online,top
English,18-39,online,
English,18-39,paper,
English,18-39,online,mid
English,65+,online,mid
Spanish,65+,paper,low
Spanish,40-64,online,
English,18-39,online,mid
English,18-39,online,top
Spanish,18-39,online,top
English,65+,paper,
English,40-64,online,
English,18-39,online,low
English,40-64,online,low
English,65+,paper,
Polish,40-64,paper,
Polish,40-64,paper,low
English,40-64,paper,mid
English,65+,paper,
Spanish,40-64,online,low
English,40-64,online,top
English,40-64,paper,top
Spanish,18-39,online,mid
English,40-64,paper,top
Polish,18-39,online,low
Spanish,40-64,paper,mid
Spanish,40-64,paper,
English,65+,paper,mid
English,18-39,online,low
Spanish,40-64,online,mid
Polish,65+,paper,mid
English,40-64,online,mid
Spanish,65+,paper,mid
Spanish,18-39,online,mid
Polish,18-39,online,low
Spanish,65+,paper,
Spanish,18-39,online,mid
English,18-39,online,mid
English,40-64,online,low
English,18-39,online,low
English,40-64,paper,
English,40-64,online,top
Polish,40-64,paper,low
English,18-39,paper,low
Polish,40-64,online,mid
Spanish,40-64,online,low
English,40-64,online,mid
Spanish,65+,online,
English,18-39,paper,mid
English,40-64,online,mid
English,65+,online,
English,18-39,online,low
Spanish,40-64,online,mid
English,40-64,paper,low
English,18-39,online,low
Polish,65+,paper,
Spanish,65+,paper,top
Polish,18-39,paper,
English,65+,online,low
English,18-39,online,mid
English,40-64,online,mid
Spanish,40-64,paper,low
English,40-64,online,
English,40-64,online,low
English,40-64,paper,
Spanish,65+,paper,
English,18-39,online,mid
Spanish,18-39,online,mid
Spanish,18-39,online,mid
Spanish,18-39,online,mid
Polish,65+,paper,low
Spanish,18-39,online,top
Spanish,18-39,online,mid
English,18-39,online,top
Spanish,65+,paper,
Spanish,18-39,online,low
English,40-64,online,low
English,65+,paper,mid
English,18-39,online,low
English,40-64,paper,mid
English,40-64,paper,
Spanish,40-64,online,mid
English,65+,online,mid
Spanish,40-64,online,mid
Spanish,65+,paper,mid
Spanish,65+,paper,
English,65+,paper,low
Spanish,40-64,online,top
English,18-39,online,mid
English,18-39,online,low
Polish,40-64,paper,mid
English,65+,online,mid
English,65+,paper,
English,40-64,online,top
Polish,65+,online,low
English,40-64,online,top
English,18-39,paper,mid
Spanish,18-39,online,mid
Polish,18-39,paper,top
Spanish,40-64,online,mid
English,40-64,online,mid
English,,paper,top
Polish,65+,online,top
Spanish,18-39,online,top
English,18-39,online,top
Polish,40-64,online,mid
English,40-64,paper,mid
Spanish,40-64,paper,mid
English,18-39,paper,low
English,18-39,online,top
Spanish,18-39,online,mid
Spanish,18-39,online,mid
English,65+,online,mid
Spanish,65+,online,mid
English,40-64,online,mid
English,18-39,online,top
Spanish,65+,online,mid
Polish,18-39,paper,mid
Polish,18-39,online,low
English,40-64,paper,mid
Spanish,18-39,online,mid
English,18-39,online,low
English,40-64,paper,low
English,18-39,online,mid
Spanish,65+,online,
English,65+,online,mid
English,40-64,online,low
Polish,40-64,paper,mid
English,40-64,paper,mid
Spanish,18-39,online,top
Polish,65+,paper,low
Spanish,18-39,paper,low
Spanish,40-64,paper,low
Polish,65+,paper,low
Spanish,18-39,online,mid
English,65+,online,mid
Spanish,18-39,online,low
Polish,18-39,online,low
English,65+,online,mid
English,18-39,paper,mid
Polish,18-39,online,low
English,40-64,online,top
English,65+,paper,
English,40-64,online,
Spanish,18-39,online,mid
English,18-39,online,top
English,18-39,online,low
English,18-39,online,low
English,18-39,online,mid
English,40-64,paper,top
English,65+,paper,
Spanish,18-39,online,mid
Polish,40-64,paper,mid
English,40-64,paper,mid
English,18-39,online,top
English,,paper,top
English,18-39,paper,
Spanish,40-64,online,mid
English,18-39,online,top
Spanish,18-39,online,mid
English,65+,online,mid
Polish,65+,online,low
English,18-39,online,top
English,40-64,online,mid
Polish,65+,paper,low
Spanish,65+,paper,
Spanish,18-39,online,mid
Spanish,40-64,online,mid
English,65+,paper,
English,40-64,paper,
English,40-64,paper,mid
Polish,40-64,paper,top
Spanish,40-64,online,
English,40-64,online,mid
English,18-39,online,top
English,18-39,paper,
Spanish,65+,paper,
Spanish,18-39,online,mid
English,40-64,paper,low
Polish,40-64,online,top
Spanish,18-39,online,low
English,40-64,paper,
Spanish,18-39,online,mid
Polish,65+,online,mid
Polish,40-64,online,mid
Spanish,18-39,online,mid
English,18-39,online,top
English,40-64,online,mid
English,40-64,paper,
English,65+,online,mid
English,40-64,paper,low
English,18-39,online,low
English,18-39,online,mid
English,40-64,paper,mid
English,65+,paper,mid
English,65+,paper,
English,65+,online,top
Polish,40-64,online,mid
English,18-39,online,mid
Spanish,18-39,online,mid
English,40-64,online,
Spanish,40-64,online,mid
English,40-64,online,top
English,65+,paper,top
English,65+,paper,top
English,40-64,online,mid
English,65+,paper,mid
English,65+,paper,
Polish,40-64,paper,top
English,40-64,online,low
English,40-64,online,low
Spanish,40-64,online,low
Polish,40-64,paper,mid
English,65+,paper,low
Polish,40-64,online,mid
English,40-64,online,low
Polish,18-39,paper,low
English,18-39,online,low
English,18-39,paper,mid
Polish,40-64,online,top
Spanish,18-39,online,low
Polish,40-64,paper,top
English,40-64,paper,low
English,65+,paper,mid
Spanish,,paper,mid
English,18-39,paper,low
English,18-39,online,low
Spanish,40-64,paper,top
Spanish,40-64,online,top
Spanish,18-39,online,low
English,18-39,online,top
English,65+,online,mid
English,40-64,paper,top
Spanish,18-39,online,mid
Spanish,18-39,online,low
Spanish,18-39,online,mid
English,65+,paper,mid
English,40-64,paper,top
English,65+,paper,low
English,18-39,paper,top
English,18-39,online,low
Spanish,18-39,online,mid
English,40-64,online,mid
English,18-39,online,mid
English,40-64,online,mid
Spanish,40-64,online,top
Spanish,40-64,online,low
Spanish,18-39,online,mid
English,18-39,online,top
English,40-64,online,mid
Spanish,40-64,online,top
English,40-64,online,top
English,40-64,online,low
English,40-64,online,top
Polish,40-64,paper,
Polish,18-39,online,mid
Spanish,65+,paper,
English,40-64,online,low
Spanish,18-39,online,mid
Spanish,40-64,online,mid
Spanish,65+,paper,
English,40-64,online,low
Polish,40-64,paper,mid
Spanish,40-64,paper,mid
English,40-64,paper,low
English,40-64,online,top
Spanish,40-64,paper,mid
Spanish,18-39,online,low
Spanish,18-39,online,mid
English,18-39,online,mid
English,65+,paper,top
Spanish,65+,online,mid
Spanish,18-39,online,mid
English,65+,paper,mid
Spanish,40-64,paper,low
Spanish,18-39,online,low
English,65+,paper,
English,65+,online,
English,65+,paper,mid
English,18-39,online,low
English,18-39,paper,mid
English,18-39,online,low
English,18-39,online,mid
English,18-39,online,top
English,40-64,online,low
Polish,65+,online,mid
Spanish,40-64,paper,mid
Spanish,18-39,online,mid
English,18-39,online,low
English,18-39,paper,
Polish,65+,paper,mid
Spanish,18-39,online,mid
Spanish,18-39,online,mid
English,40-64,paper,mid
English,40-64,online,mid
Spanish,65+,paper,
Spanish,18-39,online,mid
Spanish,65+,paper,low
Spanish,65+,paper,
English,40-64,paper,mid
English,18-39,online,mid
English,65+,paper,mid
English,18-39,online,low
Spanish,40-64,paper,mid
English,65+,paper,mid
Spanish,18-39,paper,mid
Spanish,18-39,online,mid
Spanish,40-64,paper,
Spanish,18-39,paper,
Spanish,40-64,paper,
Spanish,65+,online,mid
English,18-39,online,low
English,65+,online,low
Spanish,65+,online,low
Spanish,40-64,online,mid
Polish,40-64,online,mid
Spanish,65+,paper,top
English,18-39,online,top
English,65+,online,mid
English,18-39,online,mid
English,40-64,paper,mid
Spanish,65+,paper,
English,18-39,online,low
English,18-39,paper,mid
English,18-39,online,mid
English,18-39,online,mid
Spanish,18-39,online,mid
English,40-64,online,mid
Polish,65+,online,low
Spanish,18-39,online,mid
English,65+,online,mid
English,18-39,paper,low
English,,paper,mid
Polish,18-39,online,low
Polish,18-39,online,low
English,65+,online,mid
English,65+,paper,mid
Spanish,18-39,paper,
English,18-39,online,mid
English,18-39,online,mid
Spanish,18-39,online,mid
English,40-64,online,
English,40-64,online,low
English,18-39,online,low
English,40-64,paper,mid
Spanish,18-39,online,low
English,40-64,paper,low
English,18-39,online,low
English,40-64,online,low
Spanish,18-39,paper,top
Spanish,65+,paper,
Spanish,40-64,online,low
English,18-39,paper,low
Polish,65+,paper,mid
English,40-64,online,low
English,18-39,online,low
Polish,65+,paper,mid
Spanish,65+,paper,mid
English,40-64,paper,low
English,65+,paper,mid
Spanish,40-64,online,mid
Spanish,40-64,online,mid
English,40-64,paper,mid
English,18-39,online,mid
English,18-39,online,low
Spanish,40-64,online,mid
Polish,65+,paper,mid
Spanish,,paper,
English,65+,online,mid
Polish,40-64,online,top
English,65+,paper,mid
English,40-64,online,top
English,40-64,online,mid
English,18-39,online,mid
English,18-39,paper,top
English,40-64,online,mid
Spanish,18-39,online,mid
English,40-64,online,
English,40-64,online,low
English,65+,paper,low
English,40-64,online,
English,40-64,online,low
English,40-64,online,top
English,40-64,online,mid
Spanish,65+,online,mid
English,40-64,paper,mid
English,65+,paper,
English,18-39,online,low
Spanish,18-39,online,low
English,40-64,online,mid
English,18-39,online,low
English,40-64,online,top
English,40-64,paper,mid
English,40-64,paper,mid
English,40-64,paper,low
English,65+,online,low
English,40-64,online,top
Spanish,18-39,paper,
English,18-39,online,top
English,40-64,paper,low
English,18-39,online,mid
Spanish,18-39,online,mid
English,18-39,online,top
Polish,65+,paper,mid
English,18-39,online,mid
Spanish,18-39,online,mid
English,40-64,online,top
English,65+,paper,
English,18-39,online,
Polish,65+,paper,
English,65+,paper,
English,40-64,paper,mid
Spanish,18-39,online,mid
English,65+,paper,
Spanish,65+,paper,top
English,65+,online,mid
English,65+,online,low
Spanish,40-64,paper,
Polish,40-64,online,mid
Spanish,18-39,online,mid
Polish,40-64,online,mid
English,40-64,online,top
Spanish,65+,online,low
English,40-64,paper,mid
English,18-39,online,top
Spanish,18-39,paper,
Spanish,40-64,online,mid
Polish,18-39,online,mid
English,40-64,paper,low
English,65+,paper,mid
Spanish,18-39,online,mid
English,18-39,online,low
English,40-64,paper,
English,40-64,online,mid
Polish,65+,paper,
Polish,65+,paper,mid
English,40-64,paper,mid
Spanish,65+,paper,
English,40-64,online,mid
English,40-64,online,mid
Spanish,40-64,paper,
Polish,18-39,online,mid
Spanish,40-64,online,low
English,18-39,online,low
English,,online,mid
English,40-64,paper,low
English,18-39,online,low
English,18-39,online,top
English,18-39,online,
English,40-64,online,top
English,65+,online,top
Spanish,65+,online,mid
Polish,40-64,paper,top
Spanish,40-64,online,low
Spanish,65+,paper,mid
Spanish,18-39,online,low
Spanish,65+,paper,low
English,40-64,online,top
Polish,40-64,online,mid
Spanish,65+,online,low
Spanish,65+,paper,mid
English,18-39,online,low
Polish,18-39,online,low
Spanish,40-64,online,mid
English,65+,paper,low
Polish,18-39,online,mid
Spanish,18-39,paper,mid
Spanish,18-39,paper,
Spanish,18-39,paper,
English,65+,online,mid
English,65+,paper,
English,40-64,online,mid
English,40-64,online,low
English,18-39,online,top
Polish,40-64,online,mid
Polish,40-64,online,mid
English,40-64,online,mid
English,40-64,paper,mid
English,65+,online,mid
English,40-64,paper,mid
English,,paper,
English,65+,paper,
English,40-64,online,low
English,18-39,online,mid
Polish,40-64,online,low
Spanish,18-39,online,low
Polish,40-64,online,
English,40-64,online,mid
Polish,40-64,online,mid
English,65+,paper,
English,65+,online,mid
English,18-39,paper,top
English,,online,mid
English,65+,online,top
Spanish,18-39,online,mid
English,40-64,online,mid
English,65+,paper,
English,18-39,online,low
English,18-39,online,mid
Spanish,40-64,online,mid
English,65+,online,low
Polish,18-39,paper,mid
English,40-64,online,mid
Spanish,65+,online,top
English,40-64,paper,
English,65+,paper,low
English,40-64,online,low
Spanish,18-39,online,top
English,40-64,paper,low
Spanish,18-39,online,top
English,65+,paper,
Polish,18-39,paper,mid
English,40-64,paper,mid
English,40-64,online,mid
English,18-39,online,mid
English,40-64,paper,mid
English,40-64,paper,low
English,65+,online,low
English,40-64,online,mid
Polish,18-39,online,top
English,65+,online,mid
English,18-39,online,top
English,65+,paper,mid
English,40-64,online,mid
Spanish,18-39,online,mid
English,40-64,online,low
English,40-64,paper,low
Spanish,40-64,online,mid
English,18-39,online,mid
English,65+,paper,
Spanish,40-64,online,top
Spanish,40-64,online,mid
Polish,18-39,online,low
Spanish,40-64,paper,top
English,18-39,online,mid
English,40-64,online,mid
Spanish,40-64,online,mid
English,40-64,online,low
English,40-64,online,top
English,65+,paper,mid
English,40-64,online,mid
English,40-64,paper,low
English,40-64,paper,low
Polish,18-39,online,low
Spanish,18-39,online,low
Polish,40-64,paper,mid
English,18-39,online,top
English,40-64,online,mid
Polish,65+,paper,
Polish,40-64,online,mid
English,40-64,paper,low
Spanish,65+,online,mid
English,40-64,online,top
Spanish,18-39,online,mid
English,40-64,paper,mid
English,40-64,paper,top
Spanish,18-39,online,mid
Spanish,40-64,paper,
Spanish,18-39,online,mid
English,40-64,paper,mid
Spanish,65+,paper,
English,18-39,online,mid
English,65+,online,low
Spanish,40-64,online,low
Spanish,40-64,online,mid
English,40-64,online,mid
English,40-64,paper,
English,18-39,online,top
English,,paper,mid
English,40-64,online,
English,65+,online,low
Spanish,18-39,online,mid
Polish,18-39,online,mid
Spanish,40-64,paper,mid
English,,paper,mid
Spanish,40-64,online,
Spanish,65+,paper,mid
English,65+,paper,
